import ./dj { chat, night_of, perfect_set }

test "with no conversations, everyone leaves alone" {
  expect couples([]).is_empty() and singles([]) == Guest.all
}

test "a quarrel takes nobody home" {
  expect couples([chat(:mo, :thunder, :geoff, :thunder, 50)]).is_empty()
}

test "old business outweighs a later chat" {
  parents = chat(:mo, :telephone, :geoff, :mirrorball, 50)
  expect couples([parents, chat(:geoff, :mirrorball, :walt, :cherry, 200)]) == [parents]
}

test "of two chats the later one counts, and the person who's left over goes alone" {
  later = chat(:geoff, :mirrorball, :walt, :cherry, 200)
  chosen = couples([chat(:geoff, :mirrorball, :tom, :telephone, 50), later])
  expect chosen == [later]
  expect singles(chosen).size == 12 and singles(chosen).has(:tom)
}

test "someone who chatted twice leaves once, whichever of the two spoke first each time" {
  later = each(
    chat(:geoff, :mirrorball, :walt, :cherry, 200),
    chat(:walt, :cherry, :geoff, :mirrorball, 200),
  )
  earlier = each(
    chat(:geoff, :mirrorball, :tom, :telephone, 50),
    chat(:tom, :telephone, :geoff, :mirrorball, 50),
  )
  expect couples([earlier, later]) == [later]
}

test "an earlier chat counts if the later one was with someone who's taken" {
  earlier = chat(:tom, :telephone, :bev, :mirrorball, 50)
  parents = chat(:mo, :telephone, :geoff, :mirrorball, 300)
  expect couples([earlier, chat(:tom, :telephone, :geoff, :mirrorball, 200), parents])
    == [parents, earlier]
}

test "after the perfect set, nobody leaves alone" {
  chosen = couples(night_of(perfect_set).talks)
  expect chosen.size == 7 and chosen.all(couple => couple.tie() is not none)
  expect singles(chosen).is_empty()
}

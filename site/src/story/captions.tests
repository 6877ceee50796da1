import ../rules/dj { chat }

test "a couple's caption follows how they talked, and whether they had old business" {
  expect couple_caption(chat(:mo, :telephone, :geoff, :umbrella, 0)).starts_with("Shared a taxi")
  expect couple_caption(chat(:mo, :foxes, :geoff, :umbrella, 0)).starts_with("Walked the dog")
  expect couple_caption(chat(:mo, :telephone, :tom, :lighthouse, 0)).starts_with("Nobody saw this")
  expect couple_caption(chat(:mo, :foxes, :tom, :lighthouse, 0)).starts_with("Shared a ride")
}

test "each of a pair who quarreled is said to have quarreled with the other" {
  talks = [chat(:mo, :thunder, :geoff, :thunder, 0)]
  expect single_caption(:mo, talks).starts_with("Quarreled with Geoff,")
  expect single_caption(:geoff, talks).starts_with("Quarreled with Mo,")
  expect single_caption(:tom, talks) == "Typed a message, deleted it, and missed his stop."
}

test "the newlyweds say that nobody made up, or that everyone did, only if it's so" {
  mended = each(0..=7)
  expect thanks(mended).contains("exactly as they came") == (mended == 0)
  expect thanks(mended).contains("Every last one") == (mended == 7)
}

import ../rules/dj { night_of }

test "a conversation gives two memories and then the old business, a line every two bars" {
  talk = night_of([(:telephone, :two_phrases)]).talks[0]
  expect lines_of(talk).map(line => "{line.guest.called}: {line.words.first_bytes(16)}") == [
    "Mo: We once got nine",
    "Geoff: I bought this su",
    "Mo: You still dance ",
    "Geoff: And you still st",
  ]
  expect [-1, 0, 7, 8, 31, 500].map(beats => lines_by(talk, talk.start + beats).size)
    == [0, 1, 1, 2, 4, 4]
}

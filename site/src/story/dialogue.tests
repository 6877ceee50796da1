import ../rules/dj { chat, night_of }
import ../rules/records { Record }

test "a conversation gives two memories and then the old business, a line every two bars" {
  talk = night_of([(:telephone, :two_phrases)]).talks[0]
  expect lines_of(talk).map(line => "{line.guest.called}: {line.words.first_bytes(16)}") == [
    "Mo: We once got nine",
    "Geoff: I bought this su",
    "Mo: You still dance ",
    "Geoff: And you still st",
  ]
  expect [-1, 0, 7, 8, 31, 500].map(beats => lines_by(talk, talk.start + beats).size)
    == [0, 1, 1, 2, 4, 4]
}

fn last_words(one: Guest, record: Record, other: Guest, other_record: Record) -> Text {
  lines_of(chat(one, record, other, other_record, 0))[3].words
}

test "old business and small talk both end in the tone of the two memories" {
  expect last_words(:mo, :foxes, :geoff, :umbrella) == "Look at her, Mo. We made the best thing."
  expect last_words(:mo, :thunder, :geoff, :mirrorball) == "It was a gift to BOTH of us, Maureen."
  expect last_words(:mo, :telephone, :tom, :lighthouse)
    == "Behind the centerpiece. Come and see it."
  expect last_words(:mo, :foxes, :tom, :lighthouse) == "Then I’ll take good care of it."
  expect last_words(:mo, :foxes, :tom, :pineapple) == "And I think you’re standing on my foot."
}

import test_tabs { BrowserTab, css }
import ./player { SilentSpeakers, blend_in, call_it_a_night, cut_to, start_night, wait_until }
import ./speakers { Speakers }

with test_tabs, Speakers = SilentSpeakers {}

// Plays until 8:28, by when the talk that began at 8:19 is over.
fn play_for_small_talk(tab: BrowserTab, first: Str, second: Str, tempo: Int) {
  cut_to(tab, first)
  wait_until(tab, "8:10 pm")
  blend_in(tab, second, tempo, phrases: 3)
  wait_until(tab, "8:28 pm")
  tab.click("Overheard")
}

test "Mo and her father laugh and leave together as family" {
  tab = start_night(address: "/?evening=1")
  play_for_small_talk(tab, "Whistle Me Home", "Neon Telephone", 1050)
  expect tab.texts(css(".notes h3")) == ["Mo and Walt, a good laugh 8:19 pm"]
  expect tab.texts(css(".notes article p"))[2..] == [
    "Mo: Nobody in this family has ever been able to dance.",
    "Walt: And it has never stopped a single one of us.",
  ]
  call_it_a_night(tab)
  expect tab.texts(css(".couple :is(h3, p)"))
    == ["Mo & Walt", "Left with the centerpiece. It will be a family heirloom by spring."]
  expect tab.texts(css(".thanks")) == [
    "“The old feuds are all intact, but it was good to see family leave together.” Nell & Idris",
  ]
}

test "with the same moves in Full house, Carol and Lenny leave as new friends" {
  tab = start_night()
  play_for_small_talk(tab, "Whistle Me Home", "Neon Telephone", 1050)
  expect tab.texts(css(".notes h3")) == ["Carol and Lenny, a good laugh 8:19 pm"]
  call_it_a_night(tab)
  expect tab.texts(css(".couple :is(h3, p)"))
    == ["Carol & Lenny", "Went looking for fries, with their pockets full of little quiches."]
  expect tab.texts(css(".thanks"))
    == ["“The old feuds are all intact, but we saw new friends leave together.” Nell & Idris"]
}

test "Geoff and Bev recall their records, and then quarrel as one family" {
  tab = start_night(address: "/?evening=2")
  play_for_small_talk(tab, "Thunder in July", "Houseplant", 900)
  expect tab.texts(css(".notes h3")) == ["Geoff and Bev, a quarrel 8:19 pm"]
  expect tab.texts(css(".notes article p")) == [
    "Geoff: I packed my boxes to this. She’d labeled them for me.",
    "Bev: This was on while I cleared Mom’s house. By myself.",
    "Geoff: Wait till the rest of the family hears about this.",
    "Bev: Go ahead. They’ve always liked me better.",
  ]
}

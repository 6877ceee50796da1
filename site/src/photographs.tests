// Short nights, from the first move to the exact words under the photographs.
import test_tabs { BrowserTab, css, wait }
import ./player {
  SilentSpeakers, blend_in, call_it_a_night, cut_to, start_night, talker_count, time, wait_until,
}
import ./speakers { Speakers }

with test_tabs, Speakers = SilentSpeakers {}

fn couples_shown(tab: BrowserTab) -> List<Text> { tab.texts(css(".couple :is(h3, p)")) }

fn caption_of(tab: BrowserTab, name: Str) -> Text {
  at = tab.texts(css(".single h3")).find(name) else panic("that guest didn't leave alone")
  tab.texts(css(".single p"))[at]
}

fn end_at(tab: BrowserTab, minute: Str) {
  wait_until(tab, minute)
  call_it_a_night(tab)
}

test "README.md's first blend goes as it's shown, on whichever beat of 8:02 the player pauses" {
  set_time_limit(2m)

  beat = 1m / 118
  tab = start_night()
  wait_until(tab, "8:02 pm")
  wait(each(0..4) * beat)
  for label in ["Pause", "Cue Neon Telephone"] { tab.click(label) }
  expect time(tab) == "8:02 pm" and tab.texts(css(".tempo")) == ["118.0", "114.0"]
  tab.type("Speed of the next record", "1180")
  expect tab.is_visible("The speeds match.")
  for label in ["2 phrases", "Bring it in"] { tab.click(label) }
  wait_until(tab, "8:03 pm")
  expect tab.is_visible("Phrase 1 of 2")
  wait_until(tab, "8:07 pm")
  wait(beat)
  expect talker_count(tab) == 0 and tab.count(css(".phrase-ring")) == 1
  wait(beat)
  expect tab.count(css("[data-guest=mo].talking, [data-guest=geoff].talking")) == 2
  end_at(tab, "8:20 pm")
  expect tab.texts(css(".score")) == ["8:20 pm · 1 of 7 pairs made up"]
  expect couples_shown(tab) == [
    "Mo & Geoff",
    "Shared a taxi, purely to save money. It was seen going round the park twice.",
  ]
}

test "Tom, Ray and Walt have other captions in an evening, and Geoff has the same" {
  set_time_limit(2m)

  (full_house, evening) = (start_night(), start_night(address: "/?evening=1"))
  for tab in [full_house, evening] { end_at(tab, "8:10 pm") }
  names = ["Tom", "Ray", "Walt", "Geoff"]
  expect names.map(name => caption_of(full_house, name)) == [
    "Typed a message, deleted it, and missed his stop.",
    "Walked home rather than accept a ride in that van.",
    "Thought that one of the ladies looked familiar.",
    "Stacked chairs until he was asked to stop.",
  ]
  expect names.map(name => caption_of(evening, name)) == [
    "Typed a message on the way home, and deleted it.",
    "Hummed a bass line all the way home, with nobody to keep time.",
    "Wound his watch, and thought about a pier.",
    "Stacked chairs until he was asked to stop.",
  ]
  expect evening.texts(css(".thanks"))
    == ["“Lovely music. Those who got here went home exactly as they came.” Nell & Idris"]
}

test "after a heart-to-heart in an evening, Mo and Geoff's caption has no taxi in it" {
  set_time_limit(2m)

  tab = start_night(address: "/?evening=1")
  cut_to(tab, "Run with Foxes")
  wait_until(tab, "8:05 pm")
  blend_in(tab, "Umbrella Weather", 1080)
  tab.click("Overheard")
  wait_until(tab, "8:20 pm")
  expect tab.texts(css(".notes h3")) == ["Mo and Geoff, a heart-to-heart 8:11 pm"]
  call_it_a_night(tab)
  expect couples_shown(tab)
    == ["Mo & Geoff", "Walked the dog home together. The dog has been relieved of its duties."]
}

test "new friends take the quiches that they talked of, and two sisters leave as family" {
  set_time_limit(2m)

  tab = start_night()
  cut_to(tab, "Whistle Me Home")
  wait_until(tab, "8:10 pm")
  blend_in(tab, "Neon Telephone", 1050, phrases: 3)
  tab.click("Overheard")
  wait_until(tab, "8:30 pm")
  expect tab.texts(css(".notes article p"))[3..] == ["Lenny: You haven’t tried the little quiches."]
  blend_in(tab, "Cherry Cola", 1170, phrases: 3)
  wait_until(tab, "8:50 pm")
  expect tab.texts(css(".notes h3"))
    == ["Mo and Bev, a good laugh 8:39 pm", "Carol and Lenny, a good laugh 8:19 pm"]
  call_it_a_night(tab)
  expect couples_shown(tab) == [
    "Carol & Lenny",
    "Went looking for fries, with their pockets full of little quiches.",
    "Mo & Bev",
    "Did impressions of the whole family, all the way to the parking lot.",
  ]
  expect tab.texts(css(".thanks")) == [
    "“The old feuds are all intact, but we saw new friends leave together. Some of the family did, too.” Nell & Idris",
  ]
}

test "Mo and Carol have a heart-to-heart as family, and leave arm in arm" {
  set_time_limit(2m)

  tab = start_night()
  cut_to(tab, "Whistle Me Home")
  wait_until(tab, "8:10 pm")
  blend_in(tab, "Run with Foxes", 1030, phrases: 3)
  tab.click("Overheard")
  wait_until(tab, "8:28 pm")
  expect tab.texts(css(".notes h3")) == ["Mo and Carol, a heart-to-heart 8:19 pm"]
  expect tab.texts(css(".notes article p"))[2..] == [
    "Mo: I don’t say it enough, but I’m glad we’re family.",
    "Carol: Don’t. You know how easily I cry.",
  ]
  call_it_a_night(tab)
  expect couples_shown(tab)
    == ["Mo & Carol", "Left arm in arm. They’re sitting together at the next family dinner."]
}

test "a pair have one more try until their second quarrel has ended, and then leave apart" {
  set_time_limit(2m)

  prospects = css("[data-tie=parents] .prospects")
  tab = start_night()
  cut_to(tab, "Thunder in July")
  wait_until(tab, "8:10 pm")
  blend_in(tab, "Sunday Ferry", 900)
  wait_until(tab, "8:25 pm")
  expect tab.texts(prospects) == ["One more try."]
  blend_in(tab, "Thunder in July", 900)
  wait_until(tab, "8:35 pm")
  expect tab.texts(prospects) == ["One more try."]
  expect tab.count(css("[data-guest=mo].talking, [data-guest=geoff].talking")) == 2
  wait_until(tab, "8:40 pm")
  expect tab.texts(prospects) == ["Not tonight."]
  expect tab.attribute(css(".pair:last-child"), "data-tie") == "parents"
  tab.click("Overheard")
  expect tab.texts(css(".notes h3")).filter(heading => heading.starts_with("Mo and Geoff"))
    == ["Mo and Geoff, a quarrel 8:31 pm", "Mo and Geoff, a quarrel 8:15 pm"]
  call_it_a_night(tab)
  expect ["Mo", "Geoff"].map(name => caption_of(tab, name)) == [
    "Quarreled with Geoff, and has since thought of the perfect reply.",
    "Quarreled with Mo, and has since thought of the perfect reply.",
  ]
}

import test_tabs { BrowserTab, css, wait }
import ./player {
  SilentSpeakers, beats_played, blend_in, call_it_a_night, cut_to, dancers, finish_blend,
  start_night, time, wait_until,
}
import ./speakers { Speakers }

with test_tabs, Speakers = SilentSpeakers {}

test "a night with no blends ends at midnight with everyone alone" {
  set_time_limit(2m)

  // At 120 the night's 960 beats take eight minutes, and the first was a little longer.
  tab = start_night()
  tab.type("Speed of the playing record", "1200")
  wait(8m)
  expect time(tab) == "11:59 pm" and Speakers.hush never called
  wait(1s)
  expect Speakers.hush.calls.size == 1
  expect tab.texts(css(".score")) == ["Midnight · 0 of 7 pairs made up"]
  expect tab.count(css(".couple")) == 0 and tab.count(css(".single")) == 14
  beats = beats_played()
  wait(5s)
  expect beats == 960 and beats_played() == 960
}

test "the account tells of a reunion, a new friendship and a quarrel" {
  set_time_limit(2m)

  tab = start_night()
  blend_in(tab, "Neon Telephone", 1200)
  finish_blend(tab)
  blend_in(tab, "Sunrise Again", 1200)
  finish_blend(tab)
  cut_to(tab, "Mirrorball Heart", tempo: 1200)
  wait(20s)
  blend_in(tab, "Neon Telephone", 1200, phrases: 3)
  finish_blend(tab)
  call_it_a_night(tab)

  expect tab.has_text(css(".score"), "1 of 7 pairs made up")
  expect tab.texts(css(".couple h3")) == ["Mo & Geoff", "Tom & Bev"]
  expect tab.texts(css(".couple p"))[0]
    == "Shared a taxi, purely to save money. It was seen going round the park twice."
  expect tab.texts(css(".couple small"))[0]
    == "Talked at 8:05 pm, between Neon Telephone and Mirrorball Heart"
  expect tab.texts(css(".single h3"))
    == ["Priya", "Carol", "Juno", "Kit", "Winston", "Dez", "Ray", "Lenny", "Walt", "Odette"]
  expect tab.texts(css(".single p"))[6]
    == "Quarreled with Lenny, and has since thought of the perfect reply."
  expect tab.texts(css(".single p"))[1] == "Went home and dusted the piano."

  // Priya, Ray and Lenny are frowning.
  expect tab.count(css(`.single [d="M-3 8Q0 5.5 3 8"]`)) == 3
}

test "the newlyweds don't say that nothing changed above a photograph of two relatives" {
  tab = start_night()
  wait(10s)
  blend_in(tab, "Cherry Cola", 1200, phrases: 3)
  while tab.count(css(".bubble")) == 0 { wait(500ms) }
  call_it_a_night(tab)
  expect tab.has_text(css(".score"), "0 of 7 pairs made up")
  expect tab.texts(css(".couple h3")) == ["Geoff & Bev"]
  expect tab.texts(css(".thanks")) == [
    "“The old feuds are all intact, but it was good to see family leave together.” Nell & Idris",
  ]
}

test "Kit isn't said to have nearly spoken, after a whole conversation" {
  tab = start_night()
  cut_to(tab, "Neon Telephone", tempo: 1200)
  wait(15s)
  blend_in(tab, "Sunrise Again", 1200, phrases: 4)
  finish_blend(tab)
  expect tab.texts(css(".bubble b")) == ["Kit, sore"]
  call_it_a_night(tab)
  captions = tab.texts(css(".single figcaption")).filter(text => text.starts_with("Kit"))
  expect captions == ["Kit Said hello to somebody, though not to the one who mattered."]
}

fn winstons_photograph(tab: BrowserTab) -> List<Text> {
  tab.texts(css(".single figcaption")).filter(text => text.starts_with("Winston"))
}

test "Winston isn't said to have left early if he's dancing as the lights come up" {
  tab = start_night()
  cut_to(tab, "Cherry Cola")
  wait_until(tab, "8:07 pm")
  expect dancers(tab).has("Winston ’66")
  call_it_a_night(tab)
  expect winstons_photograph(tab)
    == ["Winston Stayed to the very end, though the ovens go on at four."]
}

test "when Winston does go early, his photograph says why and when" {
  set_time_limit(2m)

  tab = start_night(address: "/?evening=1")
  wait(220s)
  wait_until(tab, "9:50 pm")
  call_it_a_night(tab)
  expect winstons_photograph(tab) == ["Winston The ovens go on at four. Left by taxi at 9:45 pm"]
}

test "the night waits for an answer, and goes on if it's no" {
  tab = start_night()
  tab.click("Call it a night")
  wait(1m)
  tab.click("Keep playing")
  expect time(tab) == "8:00 pm"
  wait(3s)
  expect time(tab) == "8:01 pm"
}

test "no key gets the night going behind the question, and a no leaves a paused night paused" {
  tab = start_night()
  tab.click("Cue Neon Telephone")
  tab.click("Pause")
  tab.click("Call it a night")
  for key in ["p", "b"] { tab.press(key) }
  wait(1m)
  tab.click("Keep playing")
  wait(1m)
  expect time(tab) == "8:00 pm" and tab.is_enabled("Bring it in")
}

test "the booth's keys do nothing once the night is over, and the next one starts with it cleared" {
  tab = start_night()
  tab.click("Cue Neon Telephone")
  for key in ["l", "h"] { tab.press(key) }
  call_it_a_night(tab)
  for key in ["p", "b", "m", "?"] { tab.press(key) }
  wait(5s)
  expect tab.is_visible("Who left with whom") and not tab.is_visible("Back to the floor")
  expect beats_played() == 1

  tab.click("Play the night again")
  tab.click("Cue Neon Telephone")
  expect tab.texts(css(".lengths [aria-pressed=true]")) == ["2 phrases"]
  expect tab.attribute("Listen in the headphones", "aria-pressed") == "false"
  expect tab.attribute("Mute", "aria-pressed") == "false"
}

test "a conversation that's still going on at midnight counts" {
  set_time_limit(2m)

  // The blend starts on beat 940, so Mo and Geoff begin to talk on beat 958.
  tab = start_night()
  tab.type("Speed of the playing record", "1200")
  wait(468200ms)
  blend_in(tab, "Neon Telephone", 1200)
  wait(15s)
  expect tab.texts(css(".score")) == ["Midnight · 1 of 7 pairs made up"]
  expect tab.texts(css(".couple small"))
    == ["Talked at 11:59 pm, between Neon Telephone and Mirrorball Heart"]
}

test "a second night starts afresh, even from the middle of a blend, but keeps what was learned" {
  tab = start_night()
  blend_in(tab, "Neon Telephone", 1200, phrases: 4)
  wait(12s)
  call_it_a_night(tab)
  expect tab.texts(css(".couple h3")) == ["Mo & Geoff"]
  tab.click("Play the night again")
  expect time(tab) == "8:00 pm" and dancers(tab).is_empty() and tab.count(css(".bubble")) == 0
  expect tab.texts(css(".tempo")) == ["118.0"]
  expect tab.texts(css(".signature")) == ["Mo", "Priya", "Kit"]
  expect tab.count(css(".memory")) == 6
  wait(4s)
  expect dancers(tab).size == 3
}

test "the night can be won from the booth" {
  set_time_limit(2m)

  tab = start_night()
  for (title, tempo, phrases) in [
    ("Neon Telephone", 1160, 2),
    ("Run with Foxes", 1120, 2),
    ("Mirrorball Heart", 1140, 0),
    ("Cherry Cola", 1200, 3),
    ("Umbrella Weather", 1120, 2),
    ("Whistle Me Home", 1000, 0),
    ("Sunday Ferry", 950, 2),
  ] {
    expect tab.count(css("header .primary")) == 0
    if phrases == 0 {
      cut_to(tab, title, tempo: tempo)
    } else {
      blend_in(tab, title, tempo, phrases: phrases)
    }

    finish_blend(tab)
    wait(15s)
  }

  wait(10s)
  expect tab.texts(css("header .primary")) == ["Call it a night"]
  call_it_a_night(tab)
  expect tab.has_text(css(".score"), "7 of 7 pairs made up")
  expect tab.has_text(css(".thanks"), "Every last one of them.")
  expect tab.texts(css(".couple h3")) == [
    "Mo & Geoff", "Priya & Tom", "Juno & Kit", "Bev & Carol", "Winston & Dez", "Ray & Lenny",
    "Walt & Odette",
  ]
  expect tab.count(css(".single")) == 0

  // Four of the pairs laughed, and the other three had a heart-to-heart.
  expect tab.count(css(".couple .grin")) == 8 and tab.count(css(".couple .blush")) == 6
}

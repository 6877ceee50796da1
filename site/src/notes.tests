import test_tabs { css, role, wait }
import ./player { SilentSpeakers, blend_in, finish_blend, start_night, talker_count }
import ./speakers { Speakers }

with test_tabs, Speakers = SilentSpeakers {}

test "requests arrive through the night, and each goes once its writer hears the record" {
  tab = start_night()
  expect tab.texts(css(".signature")) == ["Mo", "Priya", "Kit"]
  tab.click("Cue Neon Telephone")
  wait(1s)
  expect tab.texts(css(".signature")) == ["Mo", "Priya", "Kit"]
  blend_in(tab, "Neon Telephone", 1200)
  wait(3s)
  expect tab.texts(css(".signature")) == ["Priya", "Kit"]
  wait(30s)
  expect tab.texts(css(".signature")) == ["Geoff", "Carol", "Priya", "Kit"]
  expect tab.texts(css(".requests h2")) == ["Requests 4"]
  expect tab.texts(css(".plea q")) == ["Anything but the power ballad. I am begging you."]
}

test "a memory is noted only once its record has been heard" {
  tab = start_night()
  tab.click("Cue Neon Telephone")
  wait(1s)
  expect tab.count(css(".memory")) == 3 and tab.count(css(".memories .unknown")) == 39
  expect tab.is_visible(role(:img, "Mirrorball Heart makes Geoff giddy"))
  blend_in(tab, "Umbrella Weather", 1100)
  wait(3s)
  expect tab.count(css(".memory")) == 6 and tab.count(css(".face[data-tip]")) == 6
  expect tab.is_visible(role(:img, "Umbrella Weather makes Dez wistful"))
  expect tab.count(css(`[aria-label="Cue Umbrella Weather"] [data-tip="Carol: tender"]`)) == 1
}

test "the list says who has made up and who has quarreled" {
  tab = start_night()
  expect tab.is_visible(role(:tab, "Who should talk (0 of 7)"))
  blend_in(tab, "Neon Telephone", 1140)
  finish_blend(tab)

  // Mo and Geoff are still talking, so how it goes isn't given away.
  expect talker_count(tab) == 2 and tab.texts(css(".prospects")).is_empty()
  blend_in(tab, "Sunrise Again", 1200)
  wait(40s)
  expect tab.is_visible(role(:tab, "Who should talk (1 of 7)"))
  expect tab.texts(css("[data-tie=parents] .prospects")) == ["Talked at last."]
  expect tab.texts(css("[data-tie=bandmates] .prospects")) == ["One more try."]
  expect tab.attribute(css(".pair:last-child"), "data-tie") == "parents"
  expect tab.texts(css("[data-tie=sisters] .prospects")).is_empty()
  tab.click("Overheard")
  expect tab.texts(css(".notes h3")).map(heading => "{heading.cut(',').0}")
    == ["Ray and Lenny", "Priya and Tom", "Mo and Geoff"]
}

test "what was overheard is kept, and never runs ahead of what's been said" {
  tab = start_night()
  tab.click("Overheard")
  expect tab.has_text(css(".notes"), "Nobody has talked yet.")
  blend_in(tab, "Neon Telephone", 1200)
  wait(16s)
  expect tab.texts(css(".notes h3")) == ["Mo and Geoff, talking 8:05 pm"]
  expect tab.texts(css(".notes article b")) == ["Mo:", "Geoff:"]
  expect tab.is_visible(role(:tab, "Who should talk (0 of 7)"))
  wait(30s)
  expect tab.texts(css(".notes h3")) == ["Mo and Geoff, a good laugh 8:05 pm"]
  expect tab.texts(css(".notes article p"))[2]
    == "Mo: You still dance like a man putting out a fire."
}

test "the keyboard can find out who a guest is, and what a record means to them" {
  tab = start_night()
  wait(1s)
  tab.focus(role(:tabpanel))
  var tips = List<Text>()

  // Two of these stops are the buttons that call Mo and Geoff.
  for _ in 0..5 {
    tab.press("tab")
    wait(1s)
    tips += tab.texts(role(:tooltip))
  }

  expect tips == [
    "Mo is the bride's mother",
    "Geoff is the bride's father",
    "Mirrorball Heart makes Geoff giddy",
  ]
}

test "every tip on the page is on something that the keyboard can reach" {
  tab = start_night()
  tab.click("Cue Neon Telephone")
  wait(1s)
  expect tab.count(css(`[data-tip]:not(button, [tabindex="0"], .face)`)) == 0

  // The faces in the crate are inside its buttons, and the list of guests repeats each of them.
  expect tab.count(css(".face[data-tip]")) == 3 and tab.count(css(".memory[data-tip]")) == 3
}

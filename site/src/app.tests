import test_tabs { BrowserTab, css, open_tab, role, wait }
import ./keys
import ./player { SilentSpeakers, call_it_a_night, dancers, start_night, time }

with test_tabs, Speakers = SilentSpeakers {}

test "everyone is seated until the music starts" {
  tab = open_tab("/")
  wait(10s)
  expect tab.count(css(".guest")) == 14 and dancers(tab).is_empty()
  expect time(tab) == "8:00 pm"
}

test "the first record gets up those who remember it, the boldest first" {
  tab = start_night()
  wait(2s)
  expect dancers(tab) == ["Bev ’78"] and tab.count(css(".guest.listening")) == 2
  wait(2s)
  expect dancers(tab) == ["Geoff ’78", "Bev ’78", "Juno ’78"]
  expect tab.is_visible(role(:img, "Dancing: Geoff, Bev, Juno"))
}

test "the clock keeps the record's time, and stops for a pause" {
  // A minute at 118 is 29 bars and a half.
  tab = start_night()
  wait(1m)
  expect time(tab) == "8:29 pm"
  tab.click("Pause")
  wait(1m)
  expect time(tab) == "8:29 pm" and tab.count(css(".paused")) == 1
  tab.click("Play")
  wait(2s)
  expect time(tab) == "8:30 pm"
}

test "leaving the tab pauses the night" {
  tab = start_night()
  tab.hide()
  wait(1m)
  tab.show()
  expect time(tab) == "8:00 pm" and tab.is_visible("Play")
}

test "leaving the tab neither starts a night nor reopens one that's over" {
  tab = open_tab("/")
  tab.hide()
  tab.show()
  tab.click("Start the night")
  call_it_a_night(tab)
  tab.hide()
  tab.show()
  expect tab.is_visible("Who left with whom")
}

test "one key both pauses and plays" {
  tab = start_night()
  tab.press("p")
  wait(1m)
  tab.press("p")
  wait(3s)
  expect time(tab) == "8:01 pm"
}

test "the note can be put away without starting, and reading it again pauses the night" {
  tab = open_tab("/")
  tab.press("escape")
  wait(5s)
  expect not tab.is_visible("Start the night") and time(tab) == "8:00 pm"
  tab.click("Play")
  tab.click("Show the instructions")
  tab.press("p")
  wait(1m)
  tab.click("Back to the floor")
  wait(3s)
  expect time(tab) == "8:01 pm"
}

test "the booth can be worked from the keyboard" {
  tab = start_night()
  for key in ["b", "h", "]"] { tab.press(key) }
  expect tab.texts(css(".tempo")) == ["118.0"] and tab.is_disabled("Bring it in")
  tab.press_in("Cue Neon Telephone", "enter")
  tab.focus("Speed of the next record")
  for key in ["]", "]", "]", "[", "l", "m", "p"] { tab.press(key) }
  expect tab.texts(css(".tempo")) == ["118.0", "114.2"]
  expect tab.attribute("Mute", "aria-pressed") == "true" and tab.is_visible("Play")
  tab.press("b")
  tab.press("l")
  wait(3s)
  expect tab.is_visible("Phrase 1 of 3")
  tab.press("?")
  expect tab.is_visible("Back to the floor")
}

test "holding the pause key a little too long leaves the night paused" {
  tab = start_night()
  tab.key_down("p")
  tab.key_repeat("p")
  tab.key_up("p")
  wait(1m)
  expect time(tab) == "8:00 pm"
}

fn controls(tab: BrowserTab) -> List<Text> {
  tab.texts(css("header button, .tempo, .go, .lengths [aria-pressed=true], dialog h2"))
    + ["Mute", "Listen in the headphones"].map(
      label => tab.attribute(label, "aria-pressed") else ""
    )
}

test "a key that's held acts once, unless it changes the speed" {
  key = each(keys.commands).keys
  tab = start_night()
  tab.click("Cue Neon Telephone")
  before = controls(tab)
  tab.key_down(key)
  pressed = controls(tab)
  expect pressed != before
  tab.key_repeat(key)
  expect (controls(tab) != pressed) == (key is "[" | "]")
}

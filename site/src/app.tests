import test_tabs { css, open_tab, role, wait }
import ./player { SilentSpeakers, dancers, start_night, time }

with test_tabs, Speakers = SilentSpeakers {}

test "everyone is seated until the music starts" {
  tab = open_tab("/")
  wait(10s)
  expect tab.count(css(".guest")) == 14 and dancers(tab).is_empty()
  expect time(tab) == "8:00 pm"
}

test "the first record gets up those who remember it, the boldest first" {
  tab = start_night()
  wait(2s)
  expect dancers(tab) == ["Bev ’78"] and tab.count(css(".guest.listening")) == 2
  wait(2s)
  expect dancers(tab) == ["Geoff ’78", "Bev ’78", "Juno ’78"]
  expect tab.is_visible(role(:img, "Dancing: Geoff, Bev, Juno"))
}

test "the clock keeps the record's time, and stops for a pause" {
  // A minute at 118 is 29 bars and a half.
  tab = start_night()
  wait(1m)
  expect time(tab) == "8:29 pm"
  tab.click("Pause")
  wait(1m)
  expect time(tab) == "8:29 pm"
  tab.click("Play")
  wait(2s)
  expect time(tab) == "8:30 pm"
}

test "leaving the tab pauses the night" {
  tab = start_night()
  tab.hide()
  wait(1m)
  tab.show()
  expect time(tab) == "8:00 pm" and tab.is_visible("Play")
}

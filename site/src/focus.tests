import test_tabs { css, wait }
import ./player { SilentSpeakers, start_night, time }
import ./speakers { Speakers }

with test_tabs, Speakers = SilentSpeakers {}

test "Enter pauses the night, and a second Enter plays it again" {
  tab = start_night()
  tab.focus("Pause")
  tab.press("enter")
  expect tab.count(css(".paused")) == 1
  tab.press("enter")
  wait(3s)
  expect time(tab) == "8:01 pm" and tab.is_focused("Pause")
}

import test_tabs { css, wait }
import ./player { SilentSpeakers, bring_in, start_night }
import ./speakers { Speakers }

with test_tabs, Speakers = SilentSpeakers {}

test "requests arrive through the night, and each goes once its writer hears the record" {
  tab = start_night()
  expect tab.texts(css(".signature")) == ["Mo", "Priya", "Kit"]
  tab.click("Cue Neon Telephone")
  wait(1s)
  expect tab.texts(css(".signature")) == ["Mo", "Priya", "Kit"]
  bring_in(tab, "Neon Telephone", 1200)
  wait(3s)
  expect tab.texts(css(".signature")) == ["Priya", "Kit"]
  wait(30s)
  expect tab.texts(css(".signature")) == ["Geoff", "Carol", "Priya", "Kit"]
  expect tab.texts(css(".requests h2")) == ["Requests 4"]
  expect tab.texts(css(".plea q")) == ["Anything but the power ballad. I am begging you."]
}

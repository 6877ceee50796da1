import test_tabs { css, wait }
import ./player { SilentSpeakers, bring_in, call_it_a_night, start_night }
import ./speakers { Speakers }

with test_tabs, Speakers = SilentSpeakers {}

test "the game and the album fit a phone, a tablet and a laptop" {
  set_time_limit(2m)

  tab = start_night()
  tab.set_frame_rate(1)
  tab.resize(each(360, 800, 1024, 1280), 800)
  bring_in(tab, "Neon Telephone", 1200)
  wait(13s)
  expect not tab.overflows_horizontally(css("html"))
  expect not tab.overflows_horizontally(css(".turntable, .blend-panel, .pair"))
  expect tab.bounding_box(css(".bubble")).y >= tab.bounding_box(css(".hall")).y
  expect tab.bounding_box("Speed up the next record").y
    == tab.bounding_box("Slow down the next record").y
  call_it_a_night(tab)
  expect not tab.overflows_horizontally(css("html"))
  expect tab.bounding_box(css(".score")).y >= 0.0
}

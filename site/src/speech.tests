// All that's said can be read.
import test_tabs { BrowserTab, css, wait }
import ./player {
  SilentSpeakers, blend_in, cut_to, is_inside, start_night, touch_screen, wait_until,
}
import ./speakers { Speakers }

with test_tabs, Speakers = SilentSpeakers {}

fn expect_whole_bubbles(tab: BrowserTab) {
  room = tab.bounding_box(css(".indoors"))
  for box in tab.bounding_boxes(css(".bubble, .bubble b")) { expect is_inside(box, room) }
}

test "on a small tablet, Juno's long speech is inside the hall, with its heading" {
  set_time_limit(2m)

  tab = start_night(address: "/?evening=1", screen: touch_screen(1024, 670))
  wait(40s)
  wait_until(tab, "8:20 pm")
  cut_to(tab, "Thunder in July")
  wait_until(tab, "8:30 pm")
  blend_in(tab, "Houseplant", 900)
  wait_until(tab, "8:36 pm")
  wait(3 * 1m / 90)
  expect tab.texts(css(".bubble b")) == ["Mo, sore", "Juno, tender"]
  expect tab.has_text(css(".bubble"), "In lockdown, someone stayed online")
  for height in [670, 530, 600, 680] {
    tab.resize(1024, height)
    expect_whole_bubbles(tab)
  }
}

test "a speech is whole on a small tablet even when a long title makes the booth taller" {
  tab = start_night(address: each("/", "/?evening=1"), screen: touch_screen(1024, 600))
  blend_in(tab, "Neon Telephone", 1200)
  wait(12s)
  expect tab.texts(css(".bubble b")) == ["Mo, giddy"]
  expect_whole_bubbles(tab)
}

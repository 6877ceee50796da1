// The booth holds still while its speeds change.
import test_tabs { BrowserTab, css }
import ./player { SilentSpeakers, start_in_window }
import ./speakers { Speakers }

with test_tabs, Speakers = SilentSpeakers {}

const controls = css("button, input")

// Taps one spot of the screen, which is where the button is at first.
fn tap_on_the_spot(tab: BrowserTab, button: Str, times: Int) {
  tab.hover(css(".booth"))
  (spot, before) = (tab.bounding_box(button), tab.bounding_boxes(controls))
  for _ in 0..times {
    booth = tab.bounding_box(css(".booth"))
    (x, y) = (spot.x + spot.width / 2.0, spot.y + spot.height / 2.0)
    tab.finger_down(css(".booth"), x - booth.x, y - booth.y)
    tab.finger_up()
    expect tab.bounding_boxes(controls) == before
  }
}

test "taps on one spot take the next record's speed through 100.0, in both directions" {
  set_time_limit(2m)

  tab = start_in_window(each(320, 390, 402, 1040), 800, true)
  for label in ["Pause", "Cue Pineapple Motel"] { tab.click(label) }
  tap_on_the_spot(tab, "Slow down the next record", 6)
  expect tab.texts(css(".tempo")) == ["118.0", "99.4"]
  tab.click("Cue Whistle Me Home")
  tab.type("Speed of the next record", "998")
  tap_on_the_spot(tab, "Speed up the next record", 4)
  expect tab.texts(css(".tempo")) == ["118.0", "100.2"]
}

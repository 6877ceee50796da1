import test_tabs { BrowserTab, css, wait }
import ./player {
  SilentSpeakers, blend_in, start_night, talker_count, time, touch_screen, wait_until,
}
import ./speakers { Speakers }

with test_tabs, Speakers = SilentSpeakers {}

const sliders = ["Speed of the playing record", "Speed of the next record"]

fn speeds(tab: BrowserTab) -> List<Text> { tab.texts(css(".tempo")) }

test "a swipe up that begins on a slider scrolls the page, and the blend goes on" {
  set_time_limit(2m)

  slider = sliders[each(0, 1)]
  tab = start_night(screen: touch_screen(390, 800))
  wait_until(tab, "8:05 pm")
  blend_in(tab, "Neon Telephone", 1180)
  wait_until(tab, "8:08 pm")
  box = tab.bounding_box(slider)
  (x, y) = (box.width / 5.0, box.height / 2.0)
  tab.finger_down(slider, x, y)
  tab.finger_move(slider, x, y - 120.0)
  tab.finger_up()
  expect tab.bounding_box(slider).y < box.y - 60.0
  expect speeds(tab) == ["118.0", "118.0"] and tab.value(slider) == "1180"
  wait_until(tab, "8:10 pm")
  wait(1m / 118)
  expect talker_count(tab) == 0
  wait(1m / 118)
  expect tab.count(css("[data-guest=mo].talking, [data-guest=geoff].talking")) == 2
  expect time(tab) == "8:10 pm"
}

fn cue_on_a_phone() -> BrowserTab {
  tab = start_night(screen: touch_screen(390, 800))
  for label in ["Pause", "Cue Neon Telephone", "2 phrases"] { tab.click(label) }
  tab
}

test "a finger that drags a slider to its right end sets the fastest speed" {
  tab = cue_on_a_phone()
  slider = sliders[1]
  box = tab.bounding_box(slider)
  tab.finger_down(slider, box.width * each(0.2, 0.5), box.height / 2.0)
  tab.finger_move(slider, box.width, box.height / 2.0)
  expect speeds(tab) == ["118.0", "125.4"]
  tab.finger_up()
  expect speeds(tab) == ["118.0", "125.4"] and tab.value(slider) == "1254"
}

const flick: List<(F64, F64)> = [(0.0, -12.0)]

// Each is the points that a finger goes through, in pixels from where it landed.
const swipes: List<List<(F64, F64)>> = [
  [(0.0, -120.0)],
  [(0.0, 120.0)],
  flick,
  [(50.0, -60.0)],
  [(-40.0, 48.0)],
  [(6.0, 0.0), (6.0, -80.0)],
  [(-13.0, 1.0), (-13.0, 80.0)],
  [(0.0, -40.0), (90.0, -40.0)],
  [(0.0, 40.0), (0.0, 0.0)],
]

fn expect_untouched_speeds(tab: BrowserTab) {
  expect speeds(tab) == ["118.0", "114.0"]
  expect sliders.map(slider => tab.value(slider)) == ["1180", "1140"]
}

test "no swipe up or down changes a speed or moves a thumb, even for a moment" {
  set_time_limit(3m)

  tab = cue_on_a_phone()
  control = each(sliders[0], sliders[1], "Slow down the playing record", "Speed up the next record")
  for at, swipe in swipes {
    // A finger that goes so short a way on a button has pressed it.
    if swipe == flick and not sliders.has(control) { continue }
    tab.hover(control)
    box = tab.bounding_box(control)
    (x, y) = (box.width * [0.2, 0.48, 0.8, 0.35][at % 4], box.height / 2.0)

    // On the right of the screen a swipe is mirrored, so that it doesn't run off the edge.
    side = if box.x < 195.0 { 1.0 } else { -1.0 }
    tab.finger_down(control, x, y)
    expect_untouched_speeds(tab)
    for (dx, dy) in swipe {
      now = tab.bounding_box(control)
      tab.finger_move(control, box.x - now.x + x + side * dx, box.y - now.y + y + dy)
      expect_untouched_speeds(tab)
    }

    tab.finger_up()
    expect_untouched_speeds(tab)
  }
}

test "a tap on a slider sets its speed as the finger lifts, unless it's interrupted or joined" {
  tab = cue_on_a_phone()
  slider = sliders[1]
  box = tab.bounding_box(slider)
  (x, y) = (box.width - 2.0, box.height / 2.0)
  tab.finger_down(slider, x, y)
  tab.cancel_touch()
  expect_untouched_speeds(tab)

  tab.finger_down(slider, x, y)
  tab.finger_down(slider, 30.0, y, finger: 2)
  tab.finger_up()
  tab.finger_move(slider, 30.0, y - 60.0, finger: 2)
  tab.finger_up(finger: 2)
  expect_untouched_speeds(tab)

  tab.finger_down(slider, x, y)
  expect_untouched_speeds(tab)
  tab.finger_up()
  expect speeds(tab) == ["118.0", "125.4"]
}

test "the keys and the mouse set a speed at once, even straight after a swipe" {
  set_time_limit(2m)

  tab = cue_on_a_phone()
  slider = sliders[0]
  y = tab.bounding_box(slider).height / 2.0
  tab.finger_down(slider, 30.0, y)
  tab.finger_move(slider, 30.0, y - 40.0)
  tab.finger_up()
  tab.press_in(slider, "right")
  expect speeds(tab) == ["118.1", "114.0"]
  tab.point_at(slider, 2.0, y)
  tab.pointer_down()
  expect speeds(tab) == ["106.2", "114.0"]
  tab.point_at(slider, 200.0, y - 300.0)
  expect speeds(tab) == ["129.8", "114.0"]
  tab.pointer_up()
}

// The booth holds still while its speeds change.
import test_tabs { BoundingBox, BrowserTab, css }
import ./player { Screen, SilentSpeakers, advice, cut_to, finish_blend, start_night, touch_screen }
import ./speakers { Speakers }

with test_tabs, Speakers = SilentSpeakers {}

const controls = css("button, input")

// Taps one spot of the screen, which is where the button is at first.
fn tap_on_the_spot(tab: BrowserTab, button: Str, times: Int) {
  tab.hover(css(".booth"))
  (spot, before) = (tab.bounding_box(button), tab.bounding_boxes(controls))
  for _ in 0..times {
    booth = tab.bounding_box(css(".booth"))
    (x, y) = (spot.x + spot.width / 2.0, spot.y + spot.height / 2.0)
    tab.finger_down(css(".booth"), x - booth.x, y - booth.y)
    tab.finger_up()
    expect tab.bounding_boxes(controls) == before
  }
}

test "taps on one spot take the next record's speed through 100.0, in both directions" {
  set_time_limit(2m)

  tab = start_night(screen: touch_screen(each(320, 390, 402, 1040), 800))
  for label in ["Pause", "Cue Pineapple Motel"] { tab.click(label) }
  tap_on_the_spot(tab, "Slow down the next record", 6)
  expect tab.texts(css(".tempo")) == ["118.0", "99.4"]
  tab.click("Cue Whistle Me Home")
  tab.type("Speed of the next record", "998")
  tap_on_the_spot(tab, "Speed up the next record", 4)
  expect tab.texts(css(".tempo")) == ["118.0", "100.2"]
}

// Where every control is on the page, however far that's scrolled.
fn places(tab: BrowserTab) -> List<BoundingBox> {
  top = tab.bounding_box(css(".night")).y
  tab.bounding_boxes(controls).map(box => BoundingBox { ..box, y: (box.y - top).round() })
}

fn expect_buttons_side_by_side(tab: BrowserTab) {
  for pair in tab.bounding_boxes(css("[aria-label^=Slow], [aria-label^='Speed up']")).chunks(2) {
    (minus, plus) = (pair[0], pair[1])
    expect minus.y == plus.y and 0.0 <= plus.x - (minus.x + minus.width) < 8.0
  }
}

// Each turntable has speeds of two digits and of three, and the advice is both short and long.
const settings = [
  (998, 998, "The speeds match."),
  (1078, 1000, "The next record is too slow. It will clash in 3 beats."),
  (882, 1100, "Too fast. You’ll have to speed up the playing record too."),
]

test "in any window, no control moves as the speeds change, and − is beside +" {
  set_time_limit(4m)

  tab = start_night(screen: Screen { width: 1280, height: 800, is_touch: each(true, false) })
  cut_to(tab, "Whistle Me Home")
  finish_blend(tab)
  for label in ["Pause", "Cue Pineapple Motel", "2 phrases"] { tab.click(label) }
  var first_places = Map<Int, List<BoundingBox>>()
  for (playing, next, words) in settings {
    tab.type("Speed of the playing record", "{playing}")
    tab.type("Speed of the next record", "{next}")
    expect advice(tab) == words
    for width in 320..=1340 by 20 {
      tab.resize(width, 800)
      now = places(tab)
      expect now == first_places.get_or_insert(width, now)
      expect_buttons_side_by_side(tab)
      expect not tab.overflows_horizontally(css(".turntable, .blend-panel"))
    }
  }
}

import test_tabs { BoundingBox, css, wait }
import ./player { SilentSpeakers, is_inside, start_night, time }
import ./speakers { Speakers }

with test_tabs, Speakers = SilentSpeakers {}

test "Enter pauses the night, and a second Enter plays it again" {
  tab = start_night()
  tab.focus("Pause")
  tab.press("enter")
  expect tab.count(css(".paused")) == 1
  tab.press("enter")
  wait(3s)
  expect time(tab) == "8:01 pm" and tab.is_focused("Pause")
}

// "Bring it in" has nothing more to do once it's pressed, and the other two open a dialog.
const leave_the_focus = ["Bring it in", "Show the instructions", "Call it a night"]

test "every other button keeps the focus when it's pressed, and when the night pauses or plays" {
  tab = start_night()
  tab.click("Cue Neon Telephone")
  tab.focus("Mute")
  focus = css(":focus")
  var pressed = 0
  while tab.count(css(".requests :focus")) == 0 {
    name = tab.name_of(focus)
    if tab.count(css("button:focus")) == 1 and not leave_the_focus.has(name) {
      for key in ["enter", "enter", "p", "p"] {
        tab.press(key)
        expect tab.count(css("button:focus")) == 1
      }

      expect tab.name_of(focus) == name
      pressed += 1
    }

    tab.press("tab")
  }

  // There are two in the top bar, nine in the booth and eleven in the crate.
  expect pressed == 22
}

test "on a phone, the hall covers no control on the way back through the booth" {
  set_time_limit(2m)

  tab = start_night()
  tab.resize(390, 800)
  tab.click("Cue Neon Telephone")
  tab.focus("Bring it in")

  while not tab.is_focused("Slow down the playing record") {
    tab.press("shift+tab")
    expect not tab.bounding_box(css(":focus")).overlaps(tab.bounding_box(css(".hall")))
  }
}

test "wherever the hall is pinned, all that takes the focus is wholly in view, in both directions" {
  set_time_limit(4m)

  // An evening's hall is taller, by its curb.
  (width, height, address) =
    each((320, 660, "/"), (390, 800, "/"), (700, 660, "/"), (700, 660, "/?evening=1"))
  tab = start_night(address: address)
  tab.resize(width, height)
  wait(1s)
  for label in ["Cue Neon Telephone", "Pause"] { tab.click(label) }
  tab.focus("Mute")
  for (key, last) in [("tab", css("strong", text: "Odette")), ("shift+tab", "Mute")] {
    while not tab.is_focused(last) {
      tab.press(key)
      box = tab.bounding_box(css(":focus"))
      expect not box.overlaps(tab.bounding_box(css(".hall")))
      expect is_inside(box, BoundingBox { x: 0.0, y: 0.0, width: F64(width), height: F64(height) })
    }
  }
}

import test_tabs { BoundingBox, BrowserTab, css, open_tab, role, wait }
import ./player {
  SilentSpeakers, blend_in, call_it_a_night, cut_to, is_inside, start_night, time, touch_screen,
  wait_until,
}
import ./rules/guests { Guest }
import ./speakers { Speakers }

with test_tabs, Speakers = SilentSpeakers {}

test "the game and the album fit a phone, a tablet and a laptop" {
  set_time_limit(2m)

  tab = start_night()
  tab.resize(each(360, 800, 1024, 1280), 800)
  blend_in(tab, "Neon Telephone", 1200)
  wait(13s)
  expect not tab.overflows_horizontally(css("html"))
  expect not tab.overflows_horizontally(css(".turntable, .blend-panel, .pair"))
  expect tab.bounding_box(css(".bubble")).y >= tab.bounding_box(css(".hall")).y
  expect tab.bounding_box("Speed up the next record").y
    == tab.bounding_box("Slow down the next record").y
  call_it_a_night(tab)
  expect not tab.overflows_horizontally(css("html"))
  expect tab.bounding_box(css(".score")).y >= 0.0
}

// The picture, the speech, the taxis and the news are all inside the hall, and the curb covers none
// of the rest.
fn expect_a_tidy_hall(tab: BrowserTab) {
  (hall, curb) = (tab.bounding_box(css(".hall")), tab.bounding_box(css(".curb")))
  expect not tab.overflows_horizontally(css("html, .curb, .news, .pair, .history"))
  for box in tab.bounding_boxes(css(".stage, .bubble, .cab, .news")) {
    expect is_inside(box, BoundingBox { ..hall, width: hall.width + 0.5 })
  }

  for box in tab.bounding_boxes(css(".stage, .bubble")) {
    expect box.y + box.height <= curb.y + 0.5
  }

  on_curb = tab.bounding_boxes(css(".cab, .news"))
  for at, box in on_curb { expect on_curb[..at].all(other => not other.overlaps(box)) }
}

test "on a phone a waiting taxi is in view in the hall, and no taxi leaves during a pause" {
  set_time_limit(2m)

  tab = start_night(address: "/?evening=1")
  tab.resize(390, 800)
  wait(80s)
  wait_until(tab, "8:40 pm")
  blend_in(tab, "Neon Telephone", 1180)
  cab = tab.bounding_box(role(:img, "Geoff’s taxi"))
  expect cab.width >= 60.0 and 0.0 <= cab.y and cab.y + cab.height <= 800.0
  expect_a_tidy_hall(tab)
  wait(16s)
  wait_until(tab, "8:49 pm")
  tab.click("Pause")
  wait(1m)
  juno = css("[data-guest=juno]")
  expect time(tab) == "8:49 pm" and tab.is_visible(juno)
  tab.click("Play")
  wait(5s)
  expect not tab.is_visible(juno) and tab.count(css(".news p, .bubble, .cab")) == 4
  expect_a_tidy_hall(tab)
  call_it_a_night(tab)
  expect not tab.overflows_horizontally(css("html, figure"))
}

test "three taxis fit any window, and so does the news when they all go, without moving the booth" {
  set_time_limit(2m)

  // Bev's is the last of the three to come, at 10:30.
  tab = start_night(address: "/?evening=1")
  wait(5m + 6s)
  tab.click("Pause")
  expect tab.count(css(".cab")) == 3
  for width in [320, 800, 1280] {
    tab.resize(width, 800)
    expect_a_tidy_hall(tab)
  }

  tab.resize(320, 800)
  height = tab.bounding_box(css(".hall")).height
  cut_to(tab, "Sunday Ferry")
  wait(3s)
  expect tab.count(css(".news p")) == 4 and tab.bounding_box(css(".hall")).height == height
  for width in [320, 800, 1280] {
    tab.resize(width, 800)
    expect_a_tidy_hall(tab)
  }
}

test "on a phone, the choice of evening and the button that starts it need no scrolling" {
  tab = open_tab("/?evening=99")
  tab.resize(360, 700)
  expect not tab.overflows_horizontally(css("dialog"))
  for label in ["Evening", "Start the night"] {
    box = tab.bounding_box(label)
    expect box.y + box.height <= 680.0
  }
}

test "in any window, a finger on a guest calls that guest, whether they're seated or dancing" {
  set_time_limit(2m)

  tab = start_night(screen: touch_screen(each(320, 1280), 800))
  wait(4s)
  tab.click("Pause")
  (stage, notice) = (tab.bounding_box(css(".stage")), tab.bounding_box(css(".paused")))
  expect tab.bounding_boxes(css(".guest:not(.dancing) .body")).all(box => not box.overlaps(notice))
  for guest in Guest.all {
    body = tab.bounding_box(css("[data-guest={guest.name}] .body"))
    (x, y) = (body.x + body.width / 2.0, body.y + body.height / 2.0)
    tab.finger_down(css(".stage"), x - stage.x, y - stage.y)
    tab.finger_up()
    expect tab.texts(css(".said p")).join("").starts_with("{guest.called} ")
  }
}

// The DJ's words are in view in the hall, and clear of all else that's there.
fn expect_readable_words(tab: BrowserTab) {
  (hall, strip) = (tab.bounding_box(css(".hall")), tab.bounding_box(css(".microphone")))
  expect not tab.overflows_horizontally(css("html, .microphone, .said, .said p, .pair, .history"))
  expect 0.0 <= strip.y and strip.y + strip.height <= min(hall.y + hall.height + 0.5, 800.0)
  others = tab.bounding_boxes(css(".stage, .bubble, .paused, .curb"))
  lines = tab.bounding_boxes(css(".microphone p"))
  for at, box in lines {
    expect is_inside(box, strip)
    expect (others + lines[..at]).all(other => not other.overlaps(box))
  }
}

test "on a phone, Kit is called by keyboard, the focus stays, and the DJ's words can be read" {
  set_time_limit(2m)

  tab = start_night()
  tab.resize(390, 800)
  wait_until(tab, "8:05 pm")
  blend_in(tab, "Cherry Cola", 1200)
  wait_until(tab, "8:07 pm")
  while not tab.is_focused("Call Kit") { tab.press("tab") }
  (stage, button) = (tab.bounding_box(css(".stage")), tab.bounding_box("Call Kit"))
  tab.press("enter")
  wait(500ms)
  expect tab.count(css("[data-guest=kit].dancing")) == 1 and tab.is_focused("Call Kit")
  expect tab.is_visible("Kit, this one’s for you!") and tab.is_visible("2 calls left")
  expect_readable_words(tab)
  expect tab.bounding_box(css(".stage")) == stage and tab.bounding_box("Call Kit") == button
  expect not button.overlaps(tab.bounding_box(css(".hall"))) and button.y + button.height <= 800.0
  wait_until(tab, "8:12 pm")
  expect tab.texts(css(".bubble b")) == ["Juno, giddy"] and tab.is_focused("Call Kit")
}

test "three long names and a refusal fit any window, beside the curb and the pause notice" {
  set_time_limit(2m)

  // Odette comes at 8:00 in this evening.
  tab = start_night(address: "/?evening=5")
  cut_to(tab, "Sunday Ferry")
  wait_until(tab, "8:01 pm")
  tab.click("Pause")
  for name in ["Winston", "Odette", "Ray", "Juno"] { tab.click("Call {name}") }
  expect tab.texts(css(".said p"))
    == ["Winston, Odette and Ray, this one’s for you!", "You’ve made tonight’s three calls."]
  for width in [320, 390, 700, 1280] {
    tab.resize(width, 800)
    expect_readable_words(tab)
    expect_a_tidy_hall(tab)
  }
}

test "in a short window, the microphone leaves the picture tall enough for what's said" {
  tab = start_night(address: each("/", "/?evening=1"))
  tab.resize(1024, 600)
  tab.click("Cue Neon Telephone")
  expect tab.bounding_box(css(".stage")).height >= 270.0
}

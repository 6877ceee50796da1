import test_tabs { BrowserTab, css, wait }
import ./player { SilentSpeakers, blend_in, cut_to, start_night }
import ./speakers { Speakers }
import ./views/room { picture_height, picture_width }

with test_tabs, Speakers = SilentSpeakers {}

fn stands_at(tab: BrowserTab, guest: Str, x: Int, y: Int) -> Bool {
  (tab.attribute(css("[data-guest={guest}]"), "style") else "").contains("{x}px {y}px")
}

test "hall.css has the picture's size right, and so a guest's button is 56 units by 80" {
  tab = start_night()
  stage = tab.bounding_box(css(".stage"))
  button = tab.bounding_box("Call Mo to the floor")
  expect (button.width / stage.width * F64(picture_width)).round() == 56.0
  expect (button.height / stage.height * F64(picture_height)).round() == 80.0
}

test "a guest listens from their seat, and then crosses to the floor" {
  tab = start_night()
  wait(2s)
  expect tab.count(css("[data-guest=geoff].listening")) == 1 and stands_at(tab, "geoff", 820, 284)
  wait(2s)
  expect stands_at(tab, "geoff", 513, 302) and stands_at(tab, "mo", 140, 284)
}

test "talkers stand at their own window, each in the mood of their own memory" {
  set_time_limit(2m)

  tab = start_night()
  cut_to(tab, "Cherry Cola", tempo: 1200)
  wait(16s)
  blend_in(tab, "Umbrella Weather", 1120)
  wait(15s)
  expect stands_at(tab, "bev", 456, 204) and stands_at(tab, "carol", 504, 204)
  expect stands_at(tab, "winston", 211, 204) and stands_at(tab, "dez", 259, 204)
  expect tab.count(css("[data-guest=bev].wistful, [data-guest=carol].tender")) == 2
}

test "the floor takes a record's color, and its platter turns, only once it can be heard" {
  tab = start_night()
  disco = css(`.tile[fill="#c9a2ff"]`)
  synth_pop = css(`.tile[fill="#ff7ad9"]`)
  tab.click("Cue Neon Telephone")
  wait(1s)
  expect (tab.count(disco), tab.count(synth_pop)) == (32, 0)
  expect tab.count(css(".turning")) == 1
  blend_in(tab, "Neon Telephone", 1200)
  wait(3s)
  expect (tab.count(disco), tab.count(synth_pop)) == (16, 16)
  expect tab.count(css(".turning")) == 2
}

test "a latecomer walks from the door to their chair, and a leaver walks back out of sight" {
  set_time_limit(2m)

  // In evening 2 Mo comes at 8:20, and Ray goes at 8:30.
  tab = start_night(address: "/?evening=2")
  (mo, ray) = (css("[data-guest=mo]"), css("[data-guest=ray]"))
  expect not tab.is_visible(mo) and stands_at(tab, "mo", 480, 540)
  expect tab.is_visible(ray) and stands_at(tab, "ray", 94, 444)
  wait(65s)
  expect tab.is_visible(mo) and stands_at(tab, "mo", 140, 284)
  expect not tab.is_visible(ray) and stands_at(tab, "ray", 480, 540)
}

import test_tabs { css, wait }
import ./player { start_night, time }

with test_tabs

test "picking a record puts it on the second turntable at its own speed" {
  tab = start_night()
  expect tab.is_visible("Nothing yet") and tab.is_disabled("Cue Mirrorball Heart")
  tab.click("Cue Sunday Ferry")
  tab.click("Cue Neon Telephone")
  expect tab.texts(css(".turntable h2")) == ["Mirrorball Heart", "Neon Telephone"]
  expect tab.texts(css(".tempo")) == ["118.0", "114.0"]
  expect tab.texts(css(".slot.out"))
    == ["Playing Mirrorball Heart 1978 · 118 bpm", "Next Neon Telephone 1984 · 114 bpm"]
}

test "each turntable has its own speed, which stops at 10% off" {
  tab = start_night()
  tab.click("Cue Neon Telephone")
  tab.type("Speed of the next record", "1253")
  for _ in 0..3 { tab.click("Speed up the next record") }
  tab.click("Slow down the playing record")
  expect tab.texts(css(".tempo")) == ["117.9", "125.4"]
  expect tab.value("Speed of the next record") == "1254"
}

test "slowing the playing record slows the night" {
  tab = start_night()
  tab.type("Speed of the playing record", "1100")
  wait(1m)
  expect time(tab) == "8:27 pm"
}

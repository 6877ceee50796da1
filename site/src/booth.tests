import test_tabs { css, wait }
import ./player {
  SilentSpeakers, advice, blend_in, cut_to, dancers, finish_blend, start_night, time,
}
import ./speakers { Speakers }

with test_tabs, Speakers = SilentSpeakers {}

test "picking a record puts it on the second turntable at its own speed" {
  tab = start_night()
  expect tab.is_visible("Nothing yet") and tab.is_disabled("Cue Mirrorball Heart")
  tab.click("Cue Sunday Ferry")
  tab.click("Cue Neon Telephone")
  expect tab.texts(css(".turntable h2")) == ["Mirrorball Heart", "Neon Telephone"]
  expect tab.texts(css(".tempo")) == ["118.0", "114.0"]
  expect tab.texts(css(".slot.out"))
    == ["Playing Mirrorball Heart 1978 · 118 bpm", "Next Neon Telephone 1984 · 114 bpm"]
}

test "each turntable has its own speed, which stops at 10% off" {
  tab = start_night()
  tab.click("Cue Neon Telephone")
  tab.type("Speed of the next record", "1253")
  for _ in 0..3 { tab.click("Speed up the next record") }
  tab.click("Slow down the playing record")
  expect tab.texts(css(".tempo")) == ["117.9", "125.4"]
  expect tab.value("Speed of the next record") == "1254"
}

test "slowing the playing record slows the night" {
  tab = start_night()
  tab.type("Speed of the playing record", "1100")
  wait(1m)
  expect time(tab) == "8:27 pm"
}

test "the advice and the chart follow the speeds and the length" {
  tab = start_night()
  expect tab.is_disabled("Bring it in") and tab.count(css(".beat")) == 0
  tab.click("Cue Neon Telephone")

  // 114 against 118 loses 33 thousandths a beat, so beats 0 to 6 are within 200.
  expect advice(tab) == "The next record is too slow. It will clash in 7 beats."
  expect tab.count(css(".beat")) == 32 and tab.count(css(".beat.clashing")) == 25
  tab.type("Speed of the next record", "1185")
  expect advice(tab) == "Close enough for a blend this long."
  tab.click("4 phrases")
  expect advice(tab) == "The next record is too fast. It will clash in 51 beats."
  expect tab.count(css(".beat")) == 64 and tab.count(css(".beat.clashing")) == 13

  // The last beat is 252 ahead, which puts it above the middle of the chart.
  expect tab.attribute(css(".beat:last-child"), "d") == "M317 8h0.01"
  tab.type("Speed of the next record", "1180")
  expect advice(tab) == "The speeds match."
  tab.click("Cue Pineapple Motel")
  expect advice(tab) == "Too slow. You’ll have to slow the playing record too."
  tab.click("Cue Houseplant")
  expect advice(tab) == "These can’t be matched. Cut, or go by way of another record."
}

test "a blend puts two years on one floor, and then hands over" {
  tab = start_night()
  blend_in(tab, "Neon Telephone", 1200)
  expect tab.is_disabled("In 4…") and tab.is_disabled("Cue Houseplant")
  expect tab.is_disabled("Quick cut")
  wait(6s)
  expect tab.is_visible("Phrase 1 of 2")

  // Seven beats of the blend are done, and each is 10 units across the chart.
  expect tab.attribute(css(".done"), "width") == "70" and tab.count(css(".beat")) == 25
  expect tab.attribute(css(".beat:last-child"), "d") == "M315 24h0.01"
  expect dancers(tab) == ["Mo ’84", "Geoff ’78", "Tom ’84", "Bev ’78", "Juno ’78", "Lenny ’84"]
  finish_blend(tab)
  expect tab.texts(css(".turntable h2")) == ["Neon Telephone", "Nothing yet"]
  expect tab.texts(css(".tempo")) == ["120.0"]
    and tab.value("Speed of the playing record") == "1200"
  expect dancers(tab) == ["Tom ’84", "Lenny ’84"]
}

test "a clash clears the floor, and matching the speeds fills it again" {
  tab = start_night()
  tab.click("Cue Neon Telephone")
  tab.click("Bring it in")
  wait(8s)
  expect advice(tab) == "The next record is too slow. Dancers are sitting down!"
  expect dancers(tab).is_empty()
  tab.type("Speed of the next record", "1180")
  wait(7s)
  expect dancers(tab).size == 6
}

test "the cut that's advised for records out of reach leaves the dancers up" {
  // Bev and Juno know both records, so only a clash could get them off the floor.
  tab = start_night()
  tab.click("Cue Houseplant")
  wait(4s)
  expect dancers(tab) == ["Geoff ’78", "Bev ’78", "Juno ’78"]
  expect advice(tab) == "These can’t be matched. Cut, or go by way of another record."
  tab.click("Quick cut")
  expect tab.count(css(".advice.bad")) == 0
  tab.click("Bring it in")
  finish_blend(tab)
  expect dancers(tab) == ["Bev ’20", "Juno ’20"]
}

test "speeds that are matched too late aren't good news until the beats are back in step" {
  tab = start_night()
  tab.click("Cue Umbrella Weather")
  tab.click("4 phrases")
  tab.click("Bring it in")
  wait(11s)
  tab.type("Speed of the playing record", "1100")
  tab.type("Speed of the next record", "1100")
  wait(5s)
  expect dancers(tab).is_empty()
  expect advice(tab) == "The speeds match, but the beats aren’t back in step yet."
  expect tab.count(css(".advice.good")) == 0
  wait(10s)
  expect tab.texts(css(".advice.good")) == ["The speeds match."] and dancers(tab).size == 5
}

test "the DJ isn't sent to both turntables when one will do" {
  tab = start_night()
  cut_to(tab, "Leave a Light On")
  finish_blend(tab)
  tab.click("2 phrases")
  tab.click("Cue Whistle Me Home")

  // This record goes down to 88.2, which counts as a match for 88.
  expect advice(tab) == "The next record is too fast. It will clash in 2 beats."
  tab.type("Speed of the next record", "882")
  expect advice(tab) == "The speeds match."
}

test "a blend can be set up during a pause, and starting it ends the pause" {
  tab = start_night()
  tab.click("Pause")
  cut_to(tab, "Houseplant")
  wait(5s)
  expect tab.texts(css(".turntable h2")) == ["Houseplant", "Nothing yet"]
}

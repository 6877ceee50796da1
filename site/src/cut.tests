import test_tabs { BrowserTab, css, wait }
import ./music/synth { Synth }
import ./player {
  SilentSpeakers, advice, cut_to, dancers, finish_blend, line_up_cut, start_night, time, wait_until,
}
import ./rules/mixer { fastest, slowest }
import ./rules/records { Record }
import ./speakers { Speakers }

with test_tabs, Speakers = SilentSpeakers {}

// Asks for a cut at 8:05, and waits for the first beat of 8:06.
fn cut_at_five_past(title: Str) -> BrowserTab {
  tab = start_night()
  wait_until(tab, "8:05 pm")
  line_up_cut(tab, title)
  expect advice(tab) == "A cut works at any speed, but nobody gets to talk."
  expect tab.count(css(".advice.bad, .beat")) == 0 and tab.count(css(".in-step")) == 1
  tab.click("Bring it in")
  while time(tab) == "8:05 pm" {
    expect dancers(tab) == ["Geoff ’78", "Bev ’78", "Juno ’78"]
    expect tab.count(css(".turning")) == 1 and tab.count(css(".advice.bad")) == 0
    wait(100ms)
  }

  expect tab.texts(css(".turntable h2")) == [title, "Nothing yet"]
  tab
}

// Who is on the floor on this beat and on each of the next, at this speed.
fn floors(tab: BrowserTab, beats: Int, bpm: Int) -> List<Text> {
  var seen = List<Text>()
  for _ in 0..beats {
    seen.push(dancers(tab).join(", "))
    wait(1m / bpm)
  }

  seen
}

test "a cut to a far slower record keeps up the dancer who knows it, and starts the others' count" {
  tab = cut_at_five_past("Thunder in July")
  expect tab.texts(css(".tempo")) == ["90.0"]
  expect floors(tab, 21, 90)
    == List<Text>.filled(2, "Geoff ’88")
      + List<Text>.filled(18, "Mo ’88, Geoff ’88, Ray ’88")
      + ["Mo ’88, Geoff ’88, Kit ’88, Ray ’88"]
}

test "a pair who are brought to the floor by a cut dance on, and don't talk" {
  tab = cut_at_five_past("Houseplant")
  expect tab.texts(css(".tempo")) == ["86.0"]
  expect floors(tab, 6 + 87, 86)
    == List<Text>.filled(6, "Bev ’20, Juno ’20")
      + List<Text>.filled(87, "Bev ’20, Carol ’20, Juno ’20, Dez ’20")
  tab.click("Overheard")
  expect tab.has_text(css(".notes"), "Nobody has talked yet.")
}

// Synthesizes the bar before a cut and the beat after it, as the speakers were sent them, but with
// the new record's notes left out. Returns the peaks on each side of the bar line.
fn peaks_around_cut() -> (F64, F64) {
  rate = 8000.0
  calls = Speakers.play_beat.calls
  var synth = Synth(rate), block = List.filled(32, F32(0.0)), samples = List<F64>()
  var seconds = 0.0, bar_line = 0
  for index, call in calls[calls.size - 5..] {
    // The sound runs 90 ms behind the page.
    bar_line = ((seconds + 0.09) * rate).to_int_clamped(0, 100_000)
    notes = if index < 4 { call.args.notes } else { [] }
    synth.queue_beat(notes, call.args.seconds, cuts_in: call.args.cuts_in)
    seconds += call.args.seconds
    while F64(samples.size) < seconds * rate {
      synth.fill(edit block)
      samples += block.chunks(2).map(ears => F64(ears[0]).abs() + F64(ears[1]).abs())
    }
  }

  // 80 samples before the line is a hundredth of a second.
  (loudest(samples[bar_line - 80..bar_line]), loudest(samples[bar_line..]))
}

fn loudest(samples: [F64]) -> F64 { samples.max() else panic("there are no samples") }

test "the disco record sounds up to the bar line, and nothing of it rings on over the ballad" {
  _ = cut_at_five_past("Thunder in July")
  (before, after) = peaks_around_cut()
  expect before > 0.02
  expect after == 0.0
}

test "no record rings on after a cut, even one that's sped up while its long notes are sounding" {
  set_time_limit(2m)

  record = each(Record.all)
  tab = start_night()
  if record != :mirrorball {
    cut_to(tab, record.title)
    finish_blend(tab)
  }

  tab.type("Speed of the playing record", "{slowest(record)}")
  line_up_cut(tab, if record == :ferry { "Houseplant" } else { "Sunday Ferry" })
  wait_until(tab, "8:03 pm")
  tab.type("Speed of the playing record", "{fastest(record)}")

  // The cut is asked for on the bar's last beat, when all of its notes have been sent.
  wait(10m / slowest(record) + 2 * 10m / fastest(record))
  tab.click("Bring it in")
  expect tab.is_visible("In 1…")
  wait_until(tab, "8:04 pm")
  (before, after) = peaks_around_cut()
  expect before > 0.0 and after == 0.0
}

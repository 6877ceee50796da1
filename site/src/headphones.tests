import test_tabs { BrowserTab, css, open_tab, wait }
import ./music/instruments { Note }
import ./music/mix
import ./player { SilentSpeakers, start_night }
import ./rules/mixer { Mixer }
import ./speakers { Speakers }

with test_tabs, Speakers = SilentSpeakers {}

const headphones = "Listen in the headphones"

fn beats_played() -> Int { Speakers.play_beat.calls.size }

fn heard_since(beat: Int) -> List<List<Note>> {
  Speakers.play_beat.calls[beat..].map(call => call.args.notes)
}

fn is_worn(tab: BrowserTab) -> Bool { tab.attribute(headphones, "aria-pressed") == "true" }

// The clock, the guests, the requests and the notes.
fn hall(tab: BrowserTab) -> List<Text> {
  tab.texts(css("[role=timer], .guest, .napkin, .pair"))
    + [".listening", ".memory", ".face[data-tip]"].map(kind => "{tab.count(css(kind))}")
}

test "in a pause the headphones play the cued record alone from its top, and the hall stands still" {
  tab = start_night()
  wait(2s)
  for label in ["Cue Neon Telephone", "Pause"] { tab.click(label) }
  (before, paused_at) = (hall(tab), beats_played())
  tab.click(headphones)
  wait(20100ms)
  expect heard_since(paused_at) == mix.alone(:telephone, 1140, 39)
  expect hall(tab) == before

  cued_at = beats_played()
  tab.click("Cue Cherry Cola")
  wait(3s)
  tab.hide()
  wait(5s)
  tab.show()
  wait(5s)
  expect heard_since(cued_at) == mix.alone(:cherry, 1220, 7)
  expect not is_worn(tab) and tab.count(css(".paused")) == 1 and hall(tab) == before
}

test "the headphones work before the night has started too" {
  tab = open_tab("/")
  tab.press("escape")
  for label in ["Cue Houseplant", headphones] { tab.click(label) }
  expect Speakers.switch_on called
  wait(3s)
  expect heard_since(0) == mix.alone(:houseplant, 860, 5)
}

test "the headphones stay on after Play, and have the room behind the cued record again" {
  tab = start_night()
  for label in ["Cue Neon Telephone", "Pause", headphones] { tab.click(label) }
  wait(3s)
  (resumed_at, hushes) = (beats_played(), Speakers.hush.calls.size)
  tab.click("Play")
  wait(3s)
  expect is_worn(tab) and Speakers.hush.calls.size == hushes + 1

  var mixer = Mixer(:mirrorball)
  mixer.apply(:cue(:telephone))
  expect beats_played() == resumed_at + 6
  for notes in heard_since(resumed_at) {
    expect notes == mix.headphone_notes(mixer)
    mixer.advance()
  }
}

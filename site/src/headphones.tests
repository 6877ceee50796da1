import random
import test_tabs { BrowserTab, css, open_tab, wait }
import ./music/instruments { Note }
import ./music/mix
import ./player { SilentSpeakers, beats_played, start_night }
import ./rules/mixer { Mixer }
import ./rules/records { Record }
import ./speakers { Speakers }

with test_tabs, Speakers = SilentSpeakers {}

const headphones = "Listen in the headphones"

fn heard_since(beat: Int) -> List<List<Note>> {
  Speakers.play_beat.calls[beat..].map(call => call.args.notes)
}

fn is_worn(tab: BrowserTab) -> Bool { tab.attribute(headphones, "aria-pressed") == "true" }

// The clock, the guests, the requests and the notes.
fn hall(tab: BrowserTab) -> List<Text> {
  tab.texts(css("[role=timer], .guest, .napkin, .pair"))
    + [".listening", ".memory", ".face[data-tip]"].map(kind => "{tab.count(css(kind))}")
}

test "in a pause the headphones play the cued record alone from its top, and the hall stands still" {
  tab = start_night()
  wait(2s)
  for label in ["Cue Neon Telephone", "Pause"] { tab.click(label) }
  (before, paused_at) = (hall(tab), beats_played())
  tab.click(headphones)
  wait(20100ms)
  expect heard_since(paused_at) == mix.alone(:telephone, 1140, 39)
  expect hall(tab) == before

  cued_at = beats_played()
  tab.click("Cue Cherry Cola")
  wait(3s)
  tab.hide()
  wait(5s)
  tab.show()
  wait(5s)
  expect heard_since(cued_at) == mix.alone(:cherry, 1220, 7)
  expect not is_worn(tab) and tab.count(css(".paused")) == 1 and hall(tab) == before
}

test "the headphones work before the night has started too" {
  tab = open_tab("/")
  tab.press("escape")
  for label in ["Cue Houseplant", headphones] { tab.click(label) }
  expect Speakers.switch_on called
  wait(3s)
  expect heard_since(0) == mix.alone(:houseplant, 860, 5)
}

test "the headphones stay on after Play, and have the room behind the cued record again" {
  tab = start_night()
  for label in ["Cue Neon Telephone", "Pause", headphones] { tab.click(label) }
  wait(3s)
  (resumed_at, hushes) = (beats_played(), Speakers.hush.calls.size)
  tab.click("Play")
  wait(3s)
  expect is_worn(tab) and Speakers.hush.calls.size == hushes + 1

  var mixer = Mixer(:mirrorball)
  mixer.apply(:cue(:telephone))
  expect beats_played() == resumed_at + 6
  for notes in heard_since(resumed_at) {
    expect notes == mix.headphone_notes(mixer)
    mixer.advance()
  }
}

type Step =
  | wear
  | cue(Record)
  | speed_up
  | mute
  | pause_or_play
  | leave_tab
  | read_help
  | nearly_end

// What a player would expect of the booth. `heard` is how many beats of the cued record have gone
// by.
data Booth {
  is_playing: Bool = false,
  is_worn: Bool = false,
  is_muted: Bool = false,
  cued: Record = :telephone,
  tempo: Int = 1140,
  heard: Int = 0,
}

fn Booth.is_solo(self) -> Bool { @is_worn and not @is_playing and not @is_muted }

fn Booth.follow(edit self, step: Step, tab: BrowserTab) {
  match step {
    :wear => {
      tab.click(headphones)
      @is_worn = not @is_worn
    }
    :cue(record) => if record != :mirrorball {
      tab.click("Cue {record.title}")
      if record != @cued { (@cued, @tempo, @heard) = (record, record.bpm * 10, 0) }
    }
    :speed_up => {
      @tempo = @cued.bpm * 11
      tab.type("Speed of the next record", "{@tempo}")
    }
    :mute => {
      tab.click("Mute")
      @is_muted = not @is_muted
    }
    :pause_or_play => {
      tab.click(if @is_playing { "Pause" } else { "Play" })
      (@is_playing, @is_worn) = (not @is_playing, @is_worn and not @is_playing)
    }
    :leave_tab => {
      tab.hide()
      tab.show()
      (@is_playing, @is_worn) = (false, false)
    }
    :read_help => {
      tab.click("Show the instructions")
      tab.press("escape")
      (@is_playing, @is_worn) = (false, false)
    }
    :nearly_end => {
      for label in ["Call it a night", "Keep playing"] { tab.click(label) }
      @is_worn = false
    }
  }

  if not @is_solo() { @heard = 0 }
}

// Takes a step, and listens for a second.
fn Booth.check(edit self, step: Step, tab: BrowserTab) {
  (was, before) = (copy self, hall(tab))
  (beats, hushes) = (beats_played(), Speakers.hush.calls.size)
  @follow(step, tab)
  wait(1s)
  heard = heard_since(beats)
  expect is_worn(tab) == @is_worn
  expect heard.is_empty() == (@is_muted or not (@is_playing or @is_worn))
  if not @is_playing { expect hall(tab) == before }

  // Notes that are sounding are cut off when they're no longer wanted.
  is_over = was.is_solo() and (not @is_solo() or @cued != was.cued)
  if is_over or (was.is_playing and not @is_playing) { expect Speakers.hush.calls.size > hushes }
  if @is_solo() {
    expect heard == mix.alone(@cued, @tempo, @heard + heard.size)[@heard..]
    expect Speakers.play_beat.calls.last()?.args.seconds == 600.0 / F64(@tempo)
    @heard += heard.size
  }
}

test "whatever the player does, a pause is silent unless the headphones have the cued record" {
  set_time_limit(2m)

  tab = start_night()
  for label in ["Cue Neon Telephone", "Pause"] { tab.click(label) }
  var booth = Booth {}, dice = random.new(each(0..3))
  for _ in 0..40 {
    // Most steps take the headphones off, so they're usually put back on first.
    if not booth.is_worn and dice.below(4) > 0 { booth.check(:wear, tab) }
    record = Record.all[dice.below(Record.all.size)]
    steps: List<Step> = [
      :wear,
      :cue(record),
      :speed_up,
      :mute,
      :pause_or_play,
      :leave_tab,
      :read_help,
      :nearly_end,
    ]
    booth.check(steps[dice.below(steps.size)], tab)
  }
}

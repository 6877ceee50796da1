import test_tabs { BrowserTab, css, wait }
import ./music/mix
import ./player { SilentSpeakers, beats_played, blend_in, dancers, start_night }
import ./rules/mixer { Mixer }

with test_tabs, Speakers = SilentSpeakers {}

// The house record has a piano, and the disco record starts without one.
fn piano_beats() -> Int {
  Speakers.play_beat.calls.count(call => call.args.notes.any(note => note.instrument == :piano))
}

test "each beat is sounded once, at the turntable's speed" {
  tab = start_night()
  tab.type("Speed of the playing record", "1200")
  wait(4900ms)
  expect beats_played() == 10
  expect Speakers.play_beat.calls.last()?.args.seconds == 0.5
}

test "pausing and muting both stop the sound, but the guests dance on while it's muted" {
  tab = start_night()
  tab.click("Pause")
  wait(5s)
  expect beats_played() == 1 and Speakers.hush.calls.size == 1
  tab.click("Mute")
  tab.click("Play")
  wait(5s)
  expect beats_played() == 1 and dancers(tab).size == 3
  tab.click("Mute")
  wait(1s)
  expect beats_played() == 3
}

test "muting cuts off the notes that are sounding, and unmuting doesn't" {
  tab = start_night()
  wait(1s)
  expect Speakers.hush never called
  tab.click("Mute")
  expect Speakers.hush.calls.size == 1
  tab.click("Mute")
  expect Speakers.hush.calls.size == 1
}

test "the speakers are switched on in the click that starts the night, and in each that resumes it" {
  tab = start_night()
  expect Speakers.switch_on.calls.size == 1
  tab.click("Pause")
  tab.click("Play")
  expect Speakers.switch_on.calls.size == 2
}

test "the speakers are sent the room's mix, beat for beat, through a blend and out of it" {
  tab = start_night()
  wait(100ms)
  blend_in(tab, "Neon Telephone", 1200)
  wait(20s)

  var mixer = Mixer(:mirrorball)
  expect beats_played() == 41
  for beat, call in Speakers.play_beat.calls {
    expect call.args.notes == mix.room_notes(mixer) and not call.args.notes.is_empty()
    expect call.args.cuts_in == (beat == 0)
    if beat == 0 {
      mixer.apply(:cue(:telephone))
      mixer.apply(:set_playing_tempo(1200))
      mixer.apply(:set_cued_tempo(1200))
      mixer.apply(:start_blend(:two_phrases))
    }

    mixer.advance()
  }
}

// What has happened in the hall after one blend, with these keys pressed while it's cued.
fn hall_after(tab: BrowserTab, keys: Str) -> List<Text> {
  tab.click("Cue Neon Telephone")
  for key in keys.words() { tab.press(key) }
  wait(10s)
  blend_in(tab, "Neon Telephone", 1200)
  wait(15s)
  tab.texts(css("[role=timer], .name-tag, .bubble b, .signature"))
}

test "mute and the headphones change nothing in the hall" {
  plain = hall_after(start_night(), "")
  expect plain.has("Geoff, giddy")
  expect hall_after(start_night(), each("m", "h", "h m")) == plain
}

test "the headphones play the cued record, and no guest responds to it" {
  tab = start_night()
  tab.click("Cue Sunrise Again")
  wait(3s)
  expect piano_beats() == 0
  tab.click("Listen in the headphones")
  wait(10s)
  expect piano_beats() >= 19
  expect dancers(tab) == ["Geoff ’78", "Bev ’78", "Juno ’78"]
  tab.click("Bring it in")
  expect tab.attribute("Listen in the headphones", "aria-pressed") == "false"
}

import test_tabs { wait }
import ./player { SilentSpeakers, dancers, start_night }

with test_tabs, Speakers = SilentSpeakers {}

fn beats_played() -> Int { Speakers.play_beat.calls.size }

// The house record has a piano, and the disco record starts without one.
fn piano_beats() -> Int {
  Speakers.play_beat.calls.count(call => call.args.notes.any(note => note.instrument == :piano))
}

test "each beat is sounded once, at the turntable's speed" {
  tab = start_night()
  tab.type("Speed of the playing record", "1200")
  wait(4900ms)
  expect beats_played() == 10
  expect Speakers.play_beat.calls.last()?.args.seconds == 0.5
}

test "pausing and muting both stop the sound, but the guests dance on while it's muted" {
  tab = start_night()
  tab.click("Pause")
  wait(5s)
  expect beats_played() == 1 and Speakers.hush.calls.size == 1
  tab.click("Mute")
  tab.click("Play")
  wait(5s)
  expect beats_played() == 1 and dancers(tab).size == 3
  tab.click("Mute")
  wait(1s)
  expect beats_played() == 3
}

test "the headphones play the cued record, and no guest responds to it" {
  tab = start_night()
  tab.click("Cue Sunrise Again")
  wait(3s)
  expect piano_beats() == 0
  tab.click("Listen in the headphones")
  wait(10s)
  expect piano_beats() >= 19
  expect dancers(tab) == ["Geoff ’78", "Bev ’78", "Juno ’78"]
  tab.click("Bring it in")
  expect tab.attribute("Listen in the headphones", "aria-pressed") == "false"
}

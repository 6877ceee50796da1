// The page's state, and the clock that moves the night along.
import ./rules/mixer { Move }
import ./rules/night { Night }

pub type Phase = arriving | playing | paused | over

pub var phase = Phase.arriving
pub var night = Night()

// A tempo is in tenths of a beat a minute.
pub live beat_length = 10m / @night.mixer.playing.tempo

pub fn play() {
  if @phase != :over { @phase = :playing }
}

pub fn pause() {
  if @phase == :playing { @phase = :paused }
}

// The DJ can still get ready while the night is paused.
pub fn make(move: Move) { @night.apply(move) }

task keep_time {
  run while @phase == :playing

  var due = Clock.monotonic()
  while not @night.is_over() {
    // Each beat is timed from when the last was due, so that small delays don't add up. After a
    // long one the night carries on from where it was, and doesn't rush to catch up.
    due = max(due, Clock.monotonic() - 100ms) + @beat_length
    await sleep(due - Clock.monotonic())
    @night.advance()
  }

  @phase = :over
}

task pause_when_hidden {
  loop {
    await Window.wait_for(["visibilitychange"])
    if not Window.is_visible() { pause() }
  }
}

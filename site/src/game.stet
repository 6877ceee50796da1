// The page's state, and the clock that moves the night along.
import ./rules/mixer { Length, Move }
import ./rules/night { Night }

pub type Phase = arriving | playing | paused | over

pub var phase = Phase.arriving
pub var night = Night()

// How long the next blend is to be.
pub var length = Length.two_phrases

// A tempo is in tenths of a beat a minute.
pub live beat_length = 10m / @night.mixer.playing.tempo

pub fn play() {
  if @phase != :over { @phase = :playing }
}

pub fn pause() {
  if @phase == :playing { @phase = :paused }
}

// The DJ can still get ready while the night is paused.
pub fn make(move: Move) { @night.apply(move) }

pub fn choose_length(choice: Length) {
  if @night.mixer.blend is none { @length = choice }
}

pub live can_blend = @night.mixer.cued is not none and @night.mixer.blend is none

// Starting a blend also ends a pause.
pub fn start_blend() {
  if not @can_blend { return }
  make(:start_blend(@length))
  play()
}

task keep_time {
  run while @phase == :playing

  var due = Clock.monotonic()
  while not @night.is_over() {
    // Each beat is timed from when the last was due, so that small delays don't add up. After a
    // long one the night carries on from where it was, and doesn't rush to catch up.
    due = max(due, Clock.monotonic() - 100ms) + @beat_length
    await sleep(due - Clock.monotonic())
    @night.advance()
  }

  @phase = :over
}

task pause_when_hidden {
  loop {
    await Window.wait_for(["visibilitychange"])
    if not Window.is_visible() { pause() }
  }
}

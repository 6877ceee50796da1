// The page's state, and the clock that moves the night along.
import ./music/mix
import ./rules/mixer { Length, Move }
import ./rules/night { Night }
import ./speakers { Speakers }
import ./story/notebook { Notebook }

pub type Phase = arriving | playing | paused | over

pub var phase = Phase.arriving
pub var shows_help = true
pub var night = Night()
pub var notebook = Notebook()

// How long the next blend is to be.
pub var length = Length.two_phrases

// These change what the player hears, and not what the guests do.
pub var is_muted = false
pub var wears_headphones = false

// The headphones are only for a record that's waiting on the second turntable.
tested claim not @wears_headphones or @can_blend

// A tempo is in tenths of a beat a minute.
pub live beat_length = 10m / @night.mixer.playing.tempo

pub fn play() {
  if @phase == :over { return }
  @phase = :playing
  Speakers.switch_on()
}

pub fn pause() {
  claim if old @phase == :playing or old @wears_headphones { Speakers.hush called }
  claim @phase != :playing and not @wears_headphones

  if @phase != :playing { return }
  @phase = :paused
  Speakers.hush()
}

pub fn open_help() {
  pause()
  @shows_help = true
}

pub fn close_help() { @shows_help = false }

pub fn end_night() {
  claim Speakers.hush called
  claim not @wears_headphones

  @phase = :over
  Speakers.hush()
}

pub fn start_over() {
  @night = Night()
  @notebook.turn_page()
  @length = :two_phrases
  @wears_headphones = false
  @phase = :arriving
  play()
}

pub fn toggle_mute() {
  claim if not old @is_muted { Speakers.hush called }

  @is_muted = not @is_muted
  if @is_muted { Speakers.hush() }
}

pub fn toggle_headphones() { @wears_headphones = @can_blend and not @wears_headphones }

// The DJ can still get ready while the night is paused.
pub fn make(move: Move) { @night.apply(move) }

pub fn choose_length(choice: Length) {
  if @night.mixer.blend is none { @length = choice }
}

pub live can_blend = @night.mixer.cued is not none and @night.mixer.blend is none

// Starting a blend also ends a pause.
pub fn start_blend() {
  if not @can_blend { return }
  make(:start_blend(@length))
  @wears_headphones = false
  play()
}

task keep_time {
  run while @phase == :playing

  var due = Clock.monotonic()
  while not @night.is_over() {
    sound_beat()

    // Each beat is timed from when the last was due, so that small delays don't add up. After a
    // long one the night carries on from where it was, and doesn't rush to catch up.
    due = max(due, Clock.monotonic() - 100ms) + @beat_length
    await sleep(due - Clock.monotonic())
    @night.advance()
    @notebook.watch(@night)
  }

  end_night()
}

fn sound_beat() {
  claim Speakers.play_beat.calls.size == if old @is_muted { 0 } else { 1 }

  if @is_muted { return }
  decks = @night.mixer
  notes = if @wears_headphones { mix.headphone_notes(decks) } else { mix.room_notes(decks) }

  // A record that starts alone from its top cuts off whatever came before.
  Speakers.play_beat(notes, mix.beat_seconds(decks.playing.tempo), decks.played == 0)
}

task pause_when_hidden {
  loop {
    await Window.wait_for(["visibilitychange"])
    if not Window.is_visible() { pause() }
  }
}

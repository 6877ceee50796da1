// The page's state, and the clock that moves the night along.
import router
import ./learning
import ./music/instruments { Note }
import ./music/mix
import ./rules/evening { Evening, evening_named }
import ./rules/guests { Guest }
import ./rules/mixer { Length, Move }
import ./rules/night { Night }
import ./speakers { Speakers }
import ./story/patter { explain }

pub type Phase = arriving | playing | paused | over

pub var phase = Phase.arriving
pub var shows_help = true
pub var night = Night(evening: evening_named(router.query("evening") else ""))

// How long the next blend is to be.
pub var length = Length.two_phrases

// Whom the DJ has just named, and why a call has just been refused. Each shows for a few seconds.
pub var named: List<Guest> = []
pub var setback: Text? = none

const words_time = 5s

// These change what the player hears, and not what the guests do.
pub var is_muted = false
pub var wears_headphones = false

// The headphones are only for a record that's waiting on the second turntable.
tested claim not @wears_headphones or @can_blend

// While the night stands still, the headphones have the cued record to themselves.
live is_previewing = @wears_headphones and @phase != :playing

// A tempo is in tenths of a beat a minute.
pub live beat_length = 10m / @night.mixer.playing.tempo

pub fn play() {
  if @phase == :over { return }
  if @is_previewing { Speakers.hush() }
  @phase = :playing
  Speakers.switch_on()
}

pub fn pause() {
  claim if old @phase == :playing or old @wears_headphones { Speakers.hush called }
  claim @phase != :playing and not @wears_headphones

  if @phase == :playing or @wears_headphones { Speakers.hush() }
  if @phase == :playing { @phase = :paused }
  @wears_headphones = false
}

pub fn toggle_pause() {
  if @phase == :playing { pause() } else { play() }
}

pub fn open_help() {
  pause()
  @shows_help = true
}

pub fn close_help() { @shows_help = false }

pub fn end_night() {
  claim Speakers.hush called
  claim not @wears_headphones

  Speakers.hush()
  @phase = :over
  @wears_headphones = false
}

pub fn start_over(evening: Evening) {
  @night = Night(evening: evening)
  if evening is :numbered(number) {
    router.replace("/?evening={number}")
  } else {
    router.replace("/")
  }

  learning.turn_page()
  @named = []
  @setback = none
  @length = :two_phrases
  @wears_headphones = false
  @phase = :arriving
  play()
}

pub fn toggle_mute() {
  claim if not old @is_muted { Speakers.hush called }

  @is_muted = not @is_muted
  if @is_muted { Speakers.hush() }
}

pub fn toggle_headphones() {
  if @is_previewing { Speakers.hush() }
  @wears_headphones = @can_blend and not @wears_headphones
  if @is_previewing { Speakers.switch_on() }
}

// The DJ can still get ready while the night is paused.
pub fn make(move: Move) { @night.apply(move) }

pub fn call(guest: Guest) {
  // There's no voice, and the music doesn't change.
  claim never uses Speakers

  if @night.call(guest) is some(refusal) {
    show_setback(explain(refusal, guest))
  } else {
    @setback = none
    announce(guest)
  }
}

action announce(guest: Guest) {
  restart if running

  if not @named.has(guest) { @named.push(guest) }
  await sleep(words_time)
  @named = []
}

action show_setback(words: Text) {
  restart if running

  @setback = words
  await sleep(words_time)
  @setback = none
}

pub fn choose_length(choice: Length) {
  if @night.mixer.blend is none { @length = choice }
}

pub live can_blend = @night.mixer.cued is not none and @night.mixer.blend is none

// Starting a blend also ends a pause.
pub fn start_blend() {
  if not @can_blend { return }
  play()
  make(:start_blend(@length))
  @wears_headphones = false
}

task keep_time {
  run while @phase == :playing

  var due = Clock.monotonic()
  while not @night.is_over() {
    decks = @night.mixer
    notes = if @wears_headphones { mix.headphone_notes(decks) } else { mix.room_notes(decks) }
    sound_beat(notes, decks.playing.tempo, decks.played)
    due = beat_after(due, @beat_length)
    await sleep(due - Clock.monotonic())
    @night.advance()
    learning.watch(@night)
  }

  end_night()
}

task preview_cued_record {
  run while @is_previewing and not @is_muted
  restart on @night.mixer.cued?.record

  // The record that was cued before this one may be in the middle of a beat.
  Speakers.hush()
  var due = Clock.monotonic(), played = 0
  while @night.mixer.cued is some(deck) {
    sound_beat(mix.preview_notes(deck, played), deck.tempo, played)
    due = beat_after(due, 10m / deck.tempo)
    await sleep(due - Clock.monotonic())
    played += 1
  }
}

// Each beat is timed from when the last was due, so that small delays don't add up. After a long
// one the music carries on from where it was, and doesn't rush to catch up.
fn beat_after(due: MonotonicTime, length: Duration) -> MonotonicTime {
  max(due, Clock.monotonic() - 100ms) + length
}

// `played` is how many beats of the record have gone by. At its top, it cuts off what came before.
fn sound_beat(notes: [Note], tempo: Int, played: Int) {
  claim Speakers.play_beat.calls.size == if old @is_muted { 0 } else { 1 }

  if not @is_muted {
    Speakers.play_beat(notes, mix.beat_seconds(tempo), played == 0)
  }
}

task pause_when_hidden {
  loop {
    await Window.wait_for(["visibilitychange"])
    if not Window.is_visible() { pause() }
  }
}

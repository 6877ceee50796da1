// The night that's being played, and what the player's controls do to it.
import router
import ./learning
import ./microphone
import ./rules/evening { Evening, evening_named }
import ./rules/guests { Guest }
import ./rules/mixer { Length, Move }
import ./rules/night { Night }
import ./speakers { Speakers }

pub type Phase = arriving | playing | paused | over

pub var phase = Phase.arriving
pub var shows_help = true
pub var night = Night(evening: evening_named(router.query("evening") else ""))

// How long the next blend is to be.
pub var length = Length.two_phrases

// This changes what the player hears, and not what the guests do.
pub var wears_headphones = false

// The headphones are only for a record that's waiting on the second turntable.
tested claim not @wears_headphones or @can_blend

// While the night stands still, the headphones have the cued record to themselves.
pub live is_previewing = @wears_headphones and @phase != :playing

pub fn play() {
  if @phase == :over { return }
  if @is_previewing { Speakers.hush() }
  @phase = :playing
  Speakers.switch_on()
}

pub fn pause() {
  claim if old @phase == :playing or old @wears_headphones { Speakers.hush called }
  claim @phase != :playing and not @wears_headphones

  if @phase == :playing or @wears_headphones { Speakers.hush() }
  if @phase == :playing { @phase = :paused }
  @wears_headphones = false
}

pub fn toggle_pause() {
  if @phase == :playing { pause() } else { play() }
}

pub fn open_help() {
  pause()
  @shows_help = true
}

pub fn close_help() { @shows_help = false }

pub fn end_night() {
  claim Speakers.hush called
  claim not @wears_headphones

  Speakers.hush()
  @phase = :over
  @wears_headphones = false
}

pub fn start_over(evening: Evening) {
  @night = Night(evening: evening)
  if evening is :numbered(number) {
    router.replace("/?evening={number}")
  } else {
    router.replace("/")
  }

  learning.turn_page()
  microphone.clear()
  @length = :two_phrases
  @wears_headphones = false
  @phase = :arriving
  play()
}

pub fn toggle_headphones() {
  if @is_previewing { Speakers.hush() }
  @wears_headphones = @can_blend and not @wears_headphones
  if @is_previewing { Speakers.switch_on() }
}

// A claim in app.stet keeps this for the night's clock.
pub fn advance_night() { @night.advance() }

// The DJ can still get ready while the night is paused.
pub fn make(move: Move) { @night.apply(move) }

pub fn call(guest: Guest) {
  // There's no voice, and the music doesn't change.
  claim never uses Speakers

  if @night.call(guest) is some(refusal) {
    microphone.show_refusal(refusal, guest)
  } else {
    microphone.announce(guest)
  }
}

pub fn choose_length(choice: Length) {
  if @night.mixer.blend is none { @length = choice }
}

pub live can_blend = @night.mixer.cued is not none and @night.mixer.blend is none

// Starting a blend also ends a pause.
pub fn start_blend() {
  if not @can_blend { return }
  play()
  make(:start_blend(@length))
  @wears_headphones = false
}

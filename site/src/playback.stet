// Sounds and paces a beat, for the night's clock and for the headphones' preview alike.
import ./music/instruments { Note }
import ./music/mix
import ./speakers { Speakers }

// This changes what the player hears, and not what the guests do.
pub var is_muted = false

pub fn toggle_mute() {
  claim if not old @is_muted { Speakers.hush called }

  @is_muted = not @is_muted
  if @is_muted { Speakers.hush() }
}

// `played` is how many beats of the record have gone by. At its top, it cuts off what came before.
pub fn sound_beat(notes: [Note], tempo: Int, played: Int) {
  claim Speakers.play_beat.calls.size == if old @is_muted { 0 } else { 1 }

  if not @is_muted {
    Speakers.play_beat(notes, mix.beat_seconds(tempo), played == 0)
  }
}

// Each beat is timed from when the last was due, so that small delays don't add up. After a long
// one the music carries on from where it was, and doesn't rush to catch up.
pub fn beat_after(due: MonotonicTime, tempo: Int) -> MonotonicTime {
  max(due, Clock.monotonic() - 100ms) + mix.beat_length(tempo)
}

// What the headphones play while the night stands still.
import ./game
import ./music/mix
import ./playback { beat_after, sound_beat }
import ./speakers { Speakers }

task play_cued_record {
  run while game.is_previewing and not playback.is_muted
  restart on game.night.mixer.cued?.record

  // The record that was cued before this one may be in the middle of a beat.
  Speakers.hush()
  var due = Clock.monotonic(), played = 0
  while game.night.mixer.cued is some(deck) {
    sound_beat(mix.preview_notes(deck, played), deck.tempo, played)
    due = beat_after(due, deck.tempo)
    await sleep(due - Clock.monotonic())
    played += 1
  }
}

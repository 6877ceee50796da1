// The night's clock, which moves it on a beat at a time while it's playing.
import ./game
import ./learning
import ./music/mix
import ./playback { beat_after, sound_beat }

task keep_time {
  run while game.phase == :playing

  var due = Clock.monotonic()
  while not game.night.is_over() {
    decks = game.night.mixer
    notes = if game.wears_headphones { mix.headphone_notes(decks) } else { mix.room_notes(decks) }
    sound_beat(notes, decks.playing.tempo, decks.played)
    due = beat_after(due, decks.playing.tempo)
    await sleep(due - Clock.monotonic())
    game.advance_night()
    learning.watch(game.night)
  }

  game.end_night()
}

task pause_when_hidden {
  loop {
    await Window.wait_for(["visibilitychange"])
    if not Window.is_visible() { game.pause() }
  }
}

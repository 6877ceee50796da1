// The three questions that are put to the player, each before something that can't be undone.
import widgets/dialog
import ./game
import ./learning
import ./rules/evening { Evening }

// The night waits while the question is open.
pub action offer_to_end() {
  skip if running

  was_playing = game.phase == :playing
  game.pause()
  is_sure = await dialog.confirm(
    "Call it a night?",
    detail: "The lights come up, and everyone goes home.",
    accept: "Lights up",
    decline: "Keep playing",
  )
  if is_sure { game.end_night() } else if was_playing { game.play() }
}

pub action offer_to_forget() {
  skip if running

  is_sure = await dialog.confirm(
    "Forget what you’ve learned?",
    detail: "Your notes on every record are erased, and a new night begins.",
    accept: "Forget it all",
    decline: "Keep my notes",
    is_destructive: true,
  )
  if not is_sure { return }
  learning.forget_everything()
  game.close_help()
  game.start_over(game.night.evening)
}

pub action offer_to_start(evening: Evening) {
  skip if running

  if game.phase != :arriving {
    is_sure = await dialog.confirm(
      "Start {evening.title()}?",
      detail: "The night that’s under way ends here. You keep your notes.",
      accept: "Start it",
      decline: "Keep this night",
    )
    if not is_sure { return }
  }

  game.close_help()
  game.start_over(evening)
}

import icons { Icon }
import widgets/dialog
import ../game
import ../rules/guests { Tie }
import ../rules/records { bar_beats }
import ../rules/talk { mended_count }
import ../speakers

// The night begins at eight, and a bar takes a minute.
pub fn time_at(beat: Int) -> Text {
  minutes = beat / bar_beats
  if minutes >= 4 * 60 { return "Midnight" }
  "{8 + minutes / 60}:{(minutes % 60).zero_pad(2)} pm"
}

expect [0, 7, 240, 959, 960].map(time_at)
  == ["8:00 pm", "8:01 pm", "9:00 pm", "11:59 pm", "Midnight"]

// The night waits while the question is open.
action offer_to_end() {
  skip if running

  was_playing = game.phase == :playing
  game.pause()
  is_sure = await dialog.confirm(
    "Call it a night?",
    detail: "The lights come up, and everyone goes home.",
    accept: "Lights up",
    decline: "Keep playing",
  )
  if is_sure { game.end_night() } else if was_playing { game.play() }
}

pub view TopBar() {
  live is_playing = game.phase == :playing
  live is_all_mended = mended_count(game.night.finished_talks()) == Tie.all.size

  <header>
    <hgroup>
      <h1>"They’re Playing Our Song"</h1>
      <p class="evening">{game.night.evening.title()}</p>
    </hgroup>
    <p role="timer">{time_at(game.night.beat())}</p>
    if speakers.is_broken {
      <small role="status">
        "This browser can’t make the sound, but the guests can still hear it."
      </small>
    } else {
      <button
        class="small icon"
        aria-label="Mute"
        aria-pressed={game.is_muted}
        on.click={game.toggle_mute()}
      >
        <Icon name={if game.is_muted { icons.volume_x } else { icons.volume_2 }}/>
      </button>
    }
    <button class="small icon" aria-label="Show the instructions" on.click={game.open_help()}>
      <Icon name={icons.circle_help}/>
    </button>
    // This is one button, so that it keeps the focus as it changes.
    <button class="small" class.primary={not @is_playing} on.click={game.toggle_pause()}>
      <Icon name={if @is_playing { icons.pause } else { icons.play }}/>
      if @is_playing { "Pause" } else { "Play" }
    </button>
    <button class="small" class.primary={@is_all_mended} on.click={offer_to_end()}>
      "Call it a night"
    </button>
  </header>
}

import icons { Icon }
import ../game
import ../playback
import ../questions
import ../rules/guests { Tie }
import ../rules/talk { mended_count }
import ../speakers
import ./time_of_night { time_at }

pub view TopBar() {
  live is_playing = game.phase == :playing
  live is_all_mended = mended_count(game.night.finished_talks()) == Tie.all.size

  <header>
    <hgroup>
      <h1>"They’re Playing Our Song"</h1>
      <p class="evening">{game.night.evening.title()}</p>
    </hgroup>
    <p role="timer">{time_at(game.night.beat())}</p>
    if speakers.is_broken {
      <small role="status">
        "This browser can’t make the sound, but the guests can still hear it."
      </small>
    } else {
      <button
        class="small icon"
        aria-label="Mute"
        aria-pressed={playback.is_muted}
        on.click={playback.toggle_mute()}
      >
        <Icon name={if playback.is_muted { icons.volume_x } else { icons.volume_2 }}/>
      </button>
    }
    <button class="small icon" aria-label="Show the instructions" on.click={game.open_help()}>
      <Icon name={icons.circle_help}/>
    </button>
    // This is one button, so that it keeps the focus as it changes.
    <button class="small" class.primary={not @is_playing} on.click={game.toggle_pause()}>
      <Icon name={if @is_playing { icons.pause } else { icons.play }}/>
      if @is_playing { "Pause" } else { "Play" }
    </button>
    <button class="small" class.primary={@is_all_mended} on.click={questions.offer_to_end()}>
      "Call it a night"
    </button>
  </header>
}

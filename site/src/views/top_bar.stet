import icons { Icon }
import ../game
import ../rules/records { bar_beats }
import ../speakers

// The night begins at eight, and a bar takes a minute.
pub fn time_at(beat: Int) -> Text {
  minutes = beat / bar_beats
  if minutes >= 4 * 60 { return "Midnight" }
  "{8 + minutes / 60}:{(minutes % 60).zero_pad(2)} pm"
}

expect [0, 7, 240, 959, 960].map(time_at)
  == ["8:00 pm", "8:01 pm", "9:00 pm", "11:59 pm", "Midnight"]

pub view TopBar() {
  <header>
    <h1>"They’re Playing Our Song"</h1>
    <p role="timer">{time_at(game.night.beat())}</p>
    if speakers.is_broken {
      <small role="status">
        "This browser can’t make the sound, but the guests can still hear it."
      </small>
    } else {
      <button
        class="small icon"
        aria-label="Mute"
        aria-pressed={game.is_muted}
        on.click={game.toggle_mute()}
      >
        <Icon name={if game.is_muted { icons.volume_x } else { icons.volume_2 }}/>
      </button>
    }
    if game.phase == :playing {
      <button class="small" on.click={game.pause()}><Icon name={icons.pause}/>"Pause"</button>
    } else {
      <button class="small primary" on.click={game.play()}><Icon name={icons.play}/>"Play"</button>
    }
  </header>
}

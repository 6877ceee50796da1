// What's being said at the windows.
import ../game
import ../story/dialogue { lines_by }
import ./moods { mood_color }
import ./room { percent_across, window_xs }

pub view Bubbles() {
  <div class="bubbles" role="log" aria-label="What’s being said">
    for talk in game.night.talks_now() key talk.start {
      line = lines_by(talk, game.night.beat()).last() else continue
      <p
        class="bubble"
        key={line.words}
        class.reply={line.guest == talk.second.guest}
        style.--x="{percent_across(window_xs[talk.window])}%"
        style.--mood={mood_color(line.mood)}
      >
        <b>"{line.guest.called}, {line.mood.name}"</b>
        " {line.words}"
      </p>
    }
  </div>
}

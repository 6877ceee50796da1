// Everything that has been said tonight, for a DJ who was busy at the time.
import ../game
import ../rules/talk { Tone }
import ../story/dialogue { lines_by }
import ./moods { mood_color }
import ./time_of_night { time_at }

table tone_label(tone: Tone) -> Str {
  :laughter       => "a good laugh"
  :heart_to_heart => "a heart-to-heart"
  :quarrel        => "a quarrel"
}

pub view Overheard() {
  if game.night.talks.is_empty() {
    <p class="none">
      "Nobody has talked yet. Two people need a full phrase on the floor together, during a blend."
    </p>
  }
  for talk in game.night.talks.reversed() key talk.start {
    how = if talk.is_on_at(game.night.beat()) { "talking" } else { tone_label(talk.tone()) }
    <article>
      <h3>
        "{talk.first.guest.called} and {talk.second.guest.called}, {how} "
        <small>{time_at(talk.start)}</small>
      </h3>
      for line in lines_by(talk, game.night.beat()) key line.words {
        <p><b style.color={mood_color(line.mood)}>"{line.guest.called}:"</b> " {line.words}"</p>
      }
    </article>
  }
}

// The newlyweds' note, which is also the instructions.
import widgets/dialog
import widgets/shortcuts
import ../game
import ../keys
import ../rules/guests { Guest, Mood }
import ./figure { Portrait }
import ./moods { mood_color }

pub view Welcome() {
  <dialog.Dialog class="welcome" aria-label="How to play" on.close={game.close_help()}>
    <h2>"They’re Playing Our Song"</h2>
    <p class="letter">
      "Dear DJ, half of these people aren’t speaking to the other half. But each of them will get up for the right record. You have until midnight. "
      <span>"Love, Nell & Idris"</span>
    </p>
    <ol>
      <li><b>"Read the requests,"</b> " and pick the record that they’re hinting at."</li>
      <li><b>"Match its speed"</b> " to the one that’s playing, or dancers will sit down."</li>
      <li>
        <b>"Blend the two."</b>
        " People who dance together for a full phrase of 16 beats may finally talk. The shy need a longer blend."
      </li>
    </ol>
    <div class="moods">
      <MoodSample guest={:bev} mood={:giddy}/>
      <MoodSample guest={:walt} mood={:tender}/>
      <MoodSample guest={:priya} mood={:wistful}/>
      <MoodSample guest={:lenny} mood={:sore}/>
    </div>
    <p class="hint">
      "They talk in the mood that their record stirred. Someone sore will quarrel, unless the other is feeling tender."
    </p>
    <button
      class="primary"
      autofocus
      on.click={
        game.close_help()
        game.play()
      }
    >
      if game.phase == :arriving { "Start the night" } else { "Back to the floor" }
    </button>
    <p class="hint">
      "A night takes about nine minutes, with sound. Pause whenever you need to think."
    </p>
    <details>
      <summary>"Keys"</summary>
      <shortcuts.Sheet commands={keys.commands}/>
    </details>
    if not game.notebook.is_blank() {
      <button class="small" on.click={game.offer_to_forget()}>"Forget what I’ve learned"</button>
    }
  </dialog.Dialog>
}

view MoodSample(guest: Guest, mood: Mood) {
  <span style.--mood={mood_color(mood)}><Portrait guest={guest} mood={mood}/>{mood.name}</span>
}

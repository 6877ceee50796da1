// The newlyweds' note, which is also the instructions.
import widgets/dialog
import widgets/shortcuts
import ../game
import ../keys
import ../learning
import ../questions
import ../rules/evening { evenings }
import ../rules/guests { Guest, Mood }
import ./figure { Portrait }
import ./moods { mood_color }

pub view Welcome() {
  // This is a position in `evenings`. Nothing comes of it until a button is pressed, so the
  // keyboard can run down the list.
  var choice = evenings.find(game.night.evening) else panic("every evening is listed")
  live is_under_way = game.phase != :arriving

  fn go_to_floor() {
    if @is_under_way or evenings[@choice] == game.night.evening {
      game.close_help()
      game.play()
    } else {
      questions.offer_to_start(evenings[@choice])
    }
  }

  <dialog.Dialog class="welcome" aria-label="How to play" on.close={game.close_help()}>
    <h2>"They’re Playing Our Song"</h2>
    <p class="letter">
      "Dear DJ, half of these people aren’t speaking to the other half. But each of them will get up for the right record. You have until midnight. "
      <span>"Love, Nell & Idris"</span>
    </p>
    <ol>
      <li><b>"Read the requests,"</b> " and pick the record that they’re hinting at."</li>
      <li><b>"Match its speed"</b> " to the one that’s playing, or dancers will sit down."</li>
      <li>
        <b>"Blend the two."</b>
        " People who dance together for a full phrase of 16 beats may finally talk. The shy need a longer blend, or a call."
      </li>
    </ol>
    <div class="moods">
      <MoodSample guest={:bev} mood={:giddy}/>
      <MoodSample guest={:walt} mood={:tender}/>
      <MoodSample guest={:priya} mood={:wistful}/>
      <MoodSample guest={:lenny} mood={:sore}/>
    </div>
    <p class="hint">
      "They talk in the mood that their record stirred. Someone sore will quarrel, unless the other is feeling tender."
    </p>
    <div class="choice">
      <select aria-label="Evening" value={edit @choice}>
        for index, evening in evenings key index {
          <option value={index}>{evening.title()}</option>
        }
      </select>
      if @is_under_way {
        <button on.click={questions.offer_to_start(evenings[@choice])}>"Start a new night"</button>
      }
      <button class="primary" autofocus on.click={go_to_floor()}>
        if @is_under_way { "Back to the floor" } else { "Start the night" }
      </button>
    </div>
    <p class="hint">
      "Three times a night you can call a guest by name, by pressing them in the hall or in the guest list. If one of their records is playing, they’re dancing on the very next beat."
    </p>
    <p class="hint">
      "In a numbered evening one of each pair comes late, and the other’s taxi is due 30 minutes later. It waits only while they’re talking or one of their records is playing. Any talk that isn’t a quarrel sends it away."
    </p>
    <p class="hint">
      "A night takes about nine minutes, with sound. Pause whenever you need to think."
    </p>
    <details>
      <summary>"Keys"</summary>
      <shortcuts.Sheet commands={keys.commands}/>
    </details>
    if not learning.notebook.is_blank() {
      <button class="small" on.click={questions.offer_to_forget()}>
        "Forget what I’ve learned"
      </button>
    }
  </dialog.Dialog>
}

view MoodSample(guest: Guest, mood: Mood) {
  <span style.--mood={mood_color(mood)}><Portrait guest={guest} mood={mood}/>{mood.name}</span>
}

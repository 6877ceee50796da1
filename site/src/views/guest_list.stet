// The pairs who should talk, and what the DJ has learned about each of them.
import ../game
import ../rules/guests { Guest, Tie, mood_of }
import ../rules/records { Record }
import ../rules/talk { Standing, standing }
import ../story/gossip { gossip_about }
import ./figure { Portrait }
import ./moods { mood_color }
import ./sleeve { Sleeve }

table standing_label(state: Standing) -> Str? {
  :unspoken  => none
  :quarreled => "One more try"
  :broken    => "Not tonight"
  :mended    => "Talked at last"
}

pub view GuestList() {
  // Those who can still be helped come first.
  live ties = Tie.all.sorted_by(tie => not standing(tie, game.night.finished_talks()).is_open())

  <ul>
    for tie in @ties { <Pair tie={tie}/> }
  </ul>
}

view Pair(tie: Tie) {
  // A conversation that's still going on isn't given away.
  live state = standing(tie, game.night.finished_talks())

  <li class="pair {@state.name}" data-tie={tie.name}>
    <History guest={tie.first}/>
    <History guest={tie.second}/>
    <p>
      if standing_label(@state) is some(label) { <b class="standing">"{label}."</b> " " }
      {gossip_about(tie)}
    </p>
  </li>
}

view History(guest: Guest) {
  <div class="history">
    <Portrait guest={guest}/>
    <strong tabindex="0" data-tip="{guest.called} is {guest.role}">
      {guest.called}
      if guest.nerve == :shy { " " <small>"shy"</small> }
    </strong>
    <div class="memories">
      for record in Record.all {
        mood = mood_of(guest, record) else continue
        if game.notebook.knows(guest, record) {
          meaning = "{record.title} makes {guest.called} {mood.name}"
          <span
            class="memory"
            role="img"
            tabindex="0"
            aria-label={meaning}
            data-tip={meaning}
            style.--mood={mood_color(mood)}
          >
            <Sleeve record={record}/>
            <Portrait guest={guest} mood={mood}/>
          </span>
        } else {
          <span class="unknown" role="img" aria-label="A record that you haven’t found">"?"</span>
        }
      }
    </div>
  </div>
}

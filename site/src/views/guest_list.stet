// The pairs who should talk, and what the DJ has learned about each of them.
import icons { Icon }
import ../game
import ../learning
import ../rules/guests { Guest, Tie, mood_of }
import ../rules/records { Record }
import ../rules/taxis { Prospects, Taxi, by_urgency, prospects, taxi_of }
import ../story/gossip { gossip_about }
import ./figure { Portrait }
import ./microphone { CallButton }
import ./moods { mood_color }
import ./sleeve { Sleeve }
import ./time_of_night { time_at }

table prospects_label(state: Prospects) -> Str? {
  :untried      => none
  :one_more_try => "One more try"
  :not_tonight  => "Not tonight"
  :made_up      => "Talked at last"
}

table taxi_label(taxi: Taxi) -> Str? {
  :booked    => none
  :waiting   => "waiting"
  :sent_away => "sent away"
  :gone      => "gone"
}

pub view GuestList() {
  live ties = by_urgency(game.night)

  <ul>
    for tie in @ties { <Pair tie={tie}/> }
  </ul>
}

view Pair(tie: Tie) {
  live state = prospects(tie, game.night)

  <li class="pair {@state.name}" data-tie={tie.name}>
    <History guest={tie.first}/>
    <History guest={tie.second}/>
    <p>
      if prospects_label(@state) is some(label) { <b class="prospects">"{label}."</b> " " }
      {gossip_about(tie)}
    </p>
  </li>
}

view History(guest: Guest) {
  <div class="history">
    <CallButton guest={guest} aria-label="Call {guest.called}">
      <Portrait guest={guest}/>
      <span class="mic"><Icon name={icons.mic}/></span>
    </CallButton>
    <strong tabindex="0" data-tip="{guest.called} is {guest.role}">
      {guest.called}
      if guest.nerve == :shy { " " <small>"shy"</small> }
    </strong>
    <div class="memories">
      for record in Record.all {
        mood = mood_of(guest, record) else continue
        if learning.notebook.knows(guest, record) {
          meaning = "{record.title} makes {guest.called} {mood.name}"
          <span
            class="memory"
            role="img"
            tabindex="0"
            aria-label={meaning}
            data-tip={meaning}
            style.--mood={mood_color(mood)}
          >
            <Sleeve record={record}/>
            <Portrait guest={guest} mood={mood}/>
          </span>
        } else {
          <span class="unknown" role="img" aria-label="A record that you haven’t found">"?"</span>
        }
      }
    </div>
    <Timing guest={guest}/>
  </div>
}

view Timing(guest: Guest) {
  live evening = game.night.evening
  live taxi = taxi_of(guest, game.night)

  if @evening.arrival(guest) is some(beat) {
    <span class="timing">
      "{if game.night.has_come(guest) { "Came" } else { "Comes" }} at {time_at(beat)}"
    </span>
  }
  if @evening.taxi_due(guest) is some(beat) and @taxi is some(taxi) {
    <span class="timing">
      "Taxi {time_at(beat)}"
      if taxi_label(taxi) is some(label) { ", " <b class={taxi.name}>{label}</b> }
    </span>
  }
}

// The hall, with everyone in it.
import ../game
import ../music/mix { beat_length }
import ../rules/guests { Guest, Mood, Tie, mood_of }
import ../rules/night { night_beats }
import ../rules/records { Record, phrase_beats }
import ../rules/talk { standing }
import ./bubbles { Bubbles }
import ./colors { color_of }
import ./figure { Figure }
import ./curb { Curb }
import ./looks { look_of }
import ./microphone { CallButton, Microphone }
import ./places { meeting_place, place_of, seat_of }
import ./room

pub view Hall() {
  live beat = game.night.beat()
  live playing = game.night.mixer.playing.record

  <section class="hall" aria-label="The hall">
    <div class="indoors">
      <div class="stage">
        <svg
          viewBox="0 0 {room.picture_width} {room.picture_height}"
          role="img"
          aria-label={describe_floor(game.night.dancers())}
          class.odd={@beat % 2 == 1}
          style.--beat="{beat_length(game.night.mixer.playing.tempo).ms()}ms"
        >
          <room.Walls darkness={darkness_at(@beat)}/>
          <room.DanceFloor
            beat={@beat}
            playing={color_of(@playing)}
            incoming={color_of(game.night.mixer.incoming() else @playing)}
          />
          for guest in Guest.all { <Chair guest={guest}/> }
          for guest in Guest.all { <Person guest={guest}/> }
          for guest in Guest.all { <PlaceCard guest={guest}/> }
          for tie in Tie.all { <PhraseRing tie={tie}/> }
        </svg>
        for guest in Guest.all {
          if game.night.is_in_hall(guest) { <ButtonOverGuest guest={guest}/> }
        }
        if game.phase == :paused {
          <p class="paused" role="status">"Paused. Take your time choosing the next record."</p>
        }
        <Bubbles/>
      </div>
    </div>
    <Microphone/>
    if game.night.evening != :full_house { <Curb/> }
  </section>
}

// The sun has set by the middle of the night.
fn darkness_at(beat: Int) -> F64 { min(2.0 * F64(beat) / F64(night_beats), 1.0) }

fn describe_floor(dancers: [Guest]) -> Text {
  if dancers.is_empty() { return "Nobody is dancing" }
  "Dancing: {dancers.map(guest => guest.called).join(", ")}"
}

// Someone who's talking stays in the mood that they left the floor in.
fn current_mood(guest: Guest) -> Mood? {
  if game.night.talks_now().first_where(talk => talk.has(guest)) is some(talk) {
    return if talk.first.guest == guest { talk.first.mood() } else { talk.second.mood() }
  }

  mood_of(guest, try game.night.stance(guest).record())
}

view Person(guest: Guest) {
  live stance = game.night.stance(guest)
  live place = place_of(guest, game.night)
  live mood = current_mood(guest)
  live is_talking = game.night.is_talking(guest)

  <g
    class="guest {@mood?.name else "calm"}"
    data-guest={guest.name}
    class.expected={not game.night.has_come(guest)}
    class.gone={game.night.departure(guest) is not none}
    class.listening={@stance is :listening(_, _)}
    class.dancing={@stance is :dancing(_)}
    class.talking={@is_talking}
    class.mirrored={guest == guest.tie().second}
    style.translate="{@place.x}px {@place.y}px"
  >
    if @stance is :dancing(record) {
      <ellipse class="spotlight" rx="27" ry="8" fill={color_of(record)}/>
    }
    <g class="body"><Figure look={look_of(guest)} mood={@mood}/></g>
    match @stance {
      :dancing(record) => <NameTag guest={guest} record={record}/>
      :listening(record, _) => <text class="humming" x="20" y="-58" fill={color_of(record)}>
        "♪"
      </text>
      :idle => {}
    }
  </g>
}

// A clear button that follows a guest about. The keyboard has the guest list's, so Tab skips it.
view ButtonOverGuest(guest: Guest) {
  live place = place_of(guest, game.night)

  <div
    class="over-guest"
    style.left="{room.percent_across(@place.x)}%"
    style.top="{room.percent_down(@place.y)}%"
  >
    <CallButton guest={guest} tabindex="-1" aria-label="Call {guest.called} to the floor"/>
  </div>
}

// A dancer is labeled with the year that they've gone back to.
view NameTag(guest: Guest, record: Record) {
  <text class="name-tag" y="21">
    "{guest.called} "
    <tspan fill={color_of(record)}>"’{(record.year % 100).zero_pad(2)}"</tspan>
  </text>
}

// A ring between two people who might talk, which closes as they share a phrase.
view PhraseRing(tie: Tie) {
  live shared = game.night.shared_beats(tie.first, tie.second)
  live are_both_up = [tie.first, tie.second].all(guest => game.night.stance(guest) is :dancing(_))

  if @shared > 0 and @are_both_up and standing(tie, game.night.talks).is_open() {
    place = meeting_place(tie)
    <g class="phrase-ring" transform="translate({place.x} {place.y - 80})">
      <circle r="12"/>
      <circle
        class="gathered"
        r="12"
        pathLength={phrase_beats}
        stroke-dasharray="{min(@shared, phrase_beats)} {phrase_beats}"
      />
      <path d="M-5 0h.1M0 0h.1M5 0h.1"/>
    </g>
  }
}

view Chair(guest: Guest) {
  seat = seat_of(guest)

  <path class="chair" d="M{seat.x - 14} {seat.y - 10}v-34q14-14 28 0v34"/>
}

// Each guest's stretch of table, which hides their legs while they sit.
view PlaceCard(guest: Guest) {
  seat = seat_of(guest)

  <g transform="translate({seat.x} {seat.y})">
    <path class="tablecloth" d="M-28.5-22H28.5V2Q14 8 0 2Q-14 8-28.5 2Z"/>
    <path class="table-top" d="M-28.5-21H28.5"/>
    <text class="place-card" y="-4">{guest.called}</text>
  </g>
}

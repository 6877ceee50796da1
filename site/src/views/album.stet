// The account of who left with whom.
import icons { Icon }
import ../game
import ../rules/guests { Guest, Mood, Tie }
import ../rules/leaving
import ../rules/talk { Talk, mended_count, standing }
import ../story/captions
import ./colors { color_of }
import ./figure { Figure }
import ./looks { look_of }
import ./time_of_night { time_at }

pub view Album() {
  (evening, talks) = (game.night.evening, game.night.talks)
  account = leaving.account(game.night)
  couples = account.couples.sorted_by(talk => talk.start)
  mended = mended_count(talks)

  <main class="album" on.mount={Window.scroll("html", 0, 0)}>
    <header>
      <p class="evening">{evening.title()}</p>
      <p class="score">"{time_at(game.night.beat())} · {mended} of {Tie.all.size} pairs made up"</p>
      <h1 tabindex="-1" autofocus>"Who left with whom"</h1>
      <p class="thanks">
        "“{captions.thanks(mended, couples, account.absent.size)}” "
        <span>"Nell & Idris"</span>
      </p>
    </header>
    if not couples.is_empty() {
      <div class="couples">
        for index, couple in couples key index { <Couple talk={couple}/> }
      </div>
    }
    if not account.alone.is_empty() {
      <h2>"Left alone"</h2>
      <div class="singles alone">
        for guest in account.alone { <Single guest={guest}/> }
      </div>
    }
    if not account.absent.is_empty() {
      <h2>"Never got there"</h2>
      <div class="singles absent">
        for guest in account.absent { <Single guest={guest}/> }
      </div>
    }
    <footer>
      <div class="row">
        <button class="primary" on.click={game.start_over(evening)}>
          <Icon name={icons.rotate_ccw}/>
          "Play the night again"
        </button>
        <button on.click={game.start_over(evening.next())}>
          "Next evening"
          <Icon name={icons.arrow_right}/>
        </button>
      </div>
      <small>"You’ll remember what you’ve learned about each record."</small>
    </footer>
  </main>
}

view Couple(talk: Talk) {
  (first, second) = (talk.first, talk.second)
  mood = if talk.tone() == :laughter { Mood.giddy } else { Mood.tender }

  <figure class="couple">
    <svg viewBox="0 0 160 124" aria-hidden="true">
      <Outdoors scene={scene_for(talk.tie())}/>
      for (speaker, x) in [(first, 65), (second, 95)] key x {
        <g class="leaning" transform="translate({x} 116) scale({if x < 80 { 1 } else { -1 }} 1)">
          <ellipse rx="17" ry="4" fill={color_of(speaker.record)} opacity="0.6"/>
          <Figure look={look_of(speaker.guest)} mood={mood}/>
        </g>
      }
    </svg>
    <figcaption>
      <h3>"{first.guest.called} & {second.guest.called}"</h3>
      <p>{captions.couple_caption(talk, game.night.evening)}</p>
      <small>"Talked at {time_at(talk.start)}, {records_of(talk)}"</small>
    </figcaption>
  </figure>
}

fn records_of(talk: Talk) -> Text {
  (one, other) = (talk.first.record, talk.second.record)
  if one == other { "to {one.title}" } else { "between {one.title} and {other.title}" }
}

view Single(guest: Guest) {
  has_quarreled = standing(guest.tie(), game.night.talks) != :unspoken
  departure = game.night.departure(guest)

  <figure class="single">
    <svg viewBox="40 14 80 110" aria-hidden="true">
      <Outdoors scene={if departure is none { Scene.park } else { Scene.taxi }}/>
      <g transform="translate(80 116)">
        <Figure look={look_of(guest)} mood={if has_quarreled { Mood.sore } else { Mood.wistful }}/>
      </g>
    </svg>
    <figcaption>
      <h3>{guest.called}</h3>
      <p>{captions.guest_caption(guest, game.night)}</p>
      if departure is some(beat) { <small>"Left by taxi at {time_at(beat)}"</small> }
    </figcaption>
  </figure>
}

type Scene = park | taxi | van | pier | street

table scene_for(tie: Tie?) -> Scene {
  some(:parents)     => :taxi
  some(:bandmates)   => :van
  some(:sweethearts) => :pier
  some(:bakers)      => :street
  some(:sisters)     => :street
  else               => :park
}

view Outdoors(scene: Scene) {
  <rect width="160" height="124" fill="#27306b"/>
  <path class="stars" d="M14 16h.1M36 34h.1M58 22h.1M84 10h.1M104 28h.1M148 44h.1M20 52h.1"/>
  <circle cx="132" cy="22" r="11" fill="#fff3cf"/>
  <path d="M0 124V98H160V124Z" fill="#1d1a40"/>
  match scene {
    :park => <path
      d="M0 98V62Q12 44 24 64Q40 56 42 80Q70 70 96 82Q110 58 128 68Q146 46 160 66V98Z"
      fill="#1f4a52"
    />
    :taxi => {
      <path d="M8 98V80L30 76L42 58H108L124 76L152 81V98ZM66 51H84V58H66Z" fill="#f2c14e"/>
      <path d="M38 76L46 63H104L114 76Z" fill="#27306b"/>
      <path class="wheels" d="M34 98h.1M128 98h.1"/>
    }
    :van => {
      <path d="M10 98V52Q10 46 16 46H122L150 74V98Z" fill="#d9705a"/>
      <path d="M112 53H120L140 74H112ZM18 53H42V70H18Z" fill="#27306b"/>
      <path class="wheels" d="M34 98h.1M128 98h.1"/>
    }
    :pier => {
      <path d="M0 98V70H160V98Z" fill="#35569c"/>
      <path
        d="M124 76h16M120 83h22M0 88H160M8 88v10M40 88v10M120 88v10M152 88v10M22 98V44"
        stroke="#d9cfe8"
        stroke-width="1.5"
      />
      <circle cx="22" cy="41" r="6" fill="#ffe2a0"/>
    }
    :street => {
      <path d="M0 98V50L22 34L44 50V58H112V52L136 40L160 52V98Z" fill="#4a3063"/>
      <path d="M10 62h22v20H10ZM122 62h26v20H122Z" fill="#ffd98a"/>
      <path d="M21 62v20M10 72h22M135 62v20M122 72h26" stroke="#4a3063" stroke-width="2"/>
    }
  }
}

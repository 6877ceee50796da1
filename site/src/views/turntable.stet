import icons { Icon }
import ../game
import ../rules/mixer { Deck }
import ./colors { color_of }
import ./speed_slider { SpeedSlider, tempo_text }

// `name` is "playing" or "next". The children are any further buttons.
pub view Turntable(name: Str, deck: Deck, on.tempo: Int, children: view()) {
  record = deck.record

  <div class="turntable" data-deck={name} style.--record={color_of(record)}>
    <Platter is_turning={game.phase == :playing and game.night.mixer.is_audible(record)}/>
    <div class="label">
      <small class="eyebrow">{name}</small>
      <h2>{record.title}</h2>
      <small>{record.artist}</small>
      <small>"{record.year} {record.style}"</small>
    </div>
    <div class="speed">
      <p><b class="tempo">{tempo_text(deck.tempo)}</b>" bpm"</p>
      <div class="buttons">
        children()
        <button
          class="small icon"
          aria-label="Slow down the {name} record"
          on.click={on.tempo(deck.tempo - 1)}
        >
          <Icon name={icons.minus}/>
        </button>
        <button
          class="small icon"
          aria-label="Speed up the {name} record"
          on.click={on.tempo(deck.tempo + 1)}
        >
          <Icon name={icons.plus}/>
        </button>
      </div>
      <SpeedSlider key={record} name={name} deck={deck} on.tempo={on.tempo(value)}/>
    </div>
  </div>
}

pub view EmptyTurntable() {
  <div class="turntable empty-deck">
    <svg viewBox="-50 -50 100 100" aria-hidden="true">
      <circle r="47" class="mat"/>
      <circle r="2.5" fill="#cbb"/>
    </svg>
    <div class="label">
      <small class="eyebrow">"next"</small>
      <h2>"Nothing yet"</h2>
      <small>"Pick a record from the crate below."</small>
    </div>
  </div>
}

view Platter(is_turning: Bool) {
  <svg viewBox="-50 -50 100 100" aria-hidden="true" class.turning={is_turning}>
    <circle r="47" fill="#0c070f" stroke="#55425f" stroke-width="2"/>
    for radius in [24, 30, 36, 42] { <circle r={radius} fill="none" stroke="#2a2030"/> }
    <path d="M0 0L-40-22A46 46 0 0 1-22-40ZM0 0L40 22A46 46 0 0 1 22 40Z" fill="#ffffff14"/>
    <g class="disc">
      <circle r="17" class="disc-label"/>
      <path d="M-9-8H9M-6 9H6" stroke="#2a1622" stroke-width="2.5"/>
    </g>
    <circle r="2.5" fill="#0c070f"/>
    <path class="tone-arm" d="M43-43L46 6L42 22"/>
  </svg>
}

// Drawings of people.
import ../rules/guests { Guest, Mood }
import ./looks { Look, look_of }

const ink: Literal = "#2a1622"

// A whole person, 72 units tall, with their feet at the origin. figure.css makes them dance.
pub view Figure(look: Look, mood: Mood? = none) {
  limb_color = if look.outfit == :suit { look.cloth } else { look.skin }

  <g class="figure">
    <path class="legs" d="M-4.5-22V-3M4.5-22V-3" stroke={limb_color}/>
    <path class="shoes" d="M-4-1.5H-7M4-1.5H7"/>
    <g class="torso">
      for side in [-1, 1] {
        <g transform="translate({side * 8} -42) scale({side} 1)">
          <g class="arm" class.other={side < 0}>
            <path d="M0 0Q6 7 5 16" stroke={limb_color}/>
            <circle cx="5" cy="18" r="2.8" fill={look.skin}/>
          </g>
        </g>
      }
      <Clothes look={look}/>
      <g transform="translate(0 -57)"><Head look={look} mood={mood}/></g>
    </g>
  </g>
}

view Clothes(look: Look) {
  match look.outfit {
    :dress => {
      <path d="M-8-45Q0-49 8-45L6-33L14-12Q0-7-14-12L-6-33Z" fill={look.cloth}/>
      <path d="M-6-33H6" stroke="#0004" stroke-width="2.5"/>
    }
    :suit => {
      <path d="M-10-43Q0-51 10-43L9.5-19H-9.5Z" fill={look.cloth}/>
      <path d="M-4.5-46L0-31L4.5-46Z" fill="#fff"/>
      <path d="M0-44V-35" stroke={ink} stroke-width="2"/>
    }
  }
}

// A guest's face in a circle, for lists.
pub view Portrait(guest: Guest, mood: Mood? = none) {
  <svg class="portrait" viewBox="-19 -21 38 38" aria-hidden="true">
    <Head look={look_of(guest)} mood={mood}/>
  </svg>
}

view Head(look: Look, mood: Mood?) {
  if look.extra == :veil { <path d="M-19 30Q-22-18 0-18Q22-18 19 30Z" fill="#fffb"/> }
  <path d={look.hair.back} fill={look.hair_color}/>
  <circle r="12" fill={look.skin}/>
  <path d={look.hair.front} fill={look.hair_color}/>
  match look.extra {
    :beard => <path
      d="M-12 2Q-10 16 0 16Q10 16 12 2Q8 11 0 10.5Q-8 11-12 2Z"
      fill={look.hair_color}
    />
    :mustache => <path d="M-6 5.5Q-3 1.5 0 3.5Q3 1.5 6 5.5Z" fill={look.hair_color}/>
    :glasses => <path class="line thin" d="M-1 0A3.8 3.8 0 1 0-1 .1M1 0A3.8 3.8 0 1 1 1 .1M-1 0H1"/>
    :hat => <path d="M-18-6Q-11-11-9-18Q0-23 7-19Q9-15 17-14Q2-6-18-6Z" fill={look.cloth}/>
    :veil => <path
      d="M-8-11Q0-16 8-11"
      fill="none"
      stroke="#ffd9e6"
      stroke-width="4"
      stroke-dasharray="0 4"
      stroke-linecap="round"
    />
    :nothing => {}
  }
  <Face mood={mood}/>
}

// The outlines of the eyes and of the mouth.
table features(mood: Mood?) -> (Str, Str) {
  none           => ("M-4.5-.6v1.2M4.5-.6v1.2", "M-2 6.5Q0 7.5 2 6.5")
  some(:tender)  => ("M-6.5 0q2 2 4 0M2.5 0q2 2 4 0", "M-3.5 6Q0 9 3.5 6")
  some(:giddy)   => ("M-6.5 1q2-3 4 0M2.5 1q2-3 4 0", "M-4 5.5Q0 12 4 5.5Z")
  some(:wistful) => ("M-4.5 0v1M4.5 0v1M-7-2.5l4-1.5M7-2.5l-4-1.5", "M-2 7H2")
  some(:sore)    => ("M-4.5 0v1M4.5 0v1M-7.5-4l5 2M7.5-4l-5 2", "M-3 8Q0 5.5 3 8")
}

view Face(mood: Mood?) {
  (eyes, mouth) = features(mood)

  if mood == :tender { <path class="blush" d="M-7.5 4.5h.1M7.5 4.5h.1"/> }
  <path class="line" d={eyes}/>
  <path class="line" class.grin={mood == :giddy} d={mouth}/>
}

// The browser's slider jumps to a finger as soon as it lands, even one that has come to scroll.
// This one waits to see what the finger means.
import browser
import ../rules/mixer { Deck, fastest, slowest }

// How many pixels a finger goes before it's a scroll or a drag. A drag takes more, since a thumb
// may roll sideways as it starts a swipe.
const scroll_reach = 8.0
const drag_reach = 16.0

// Where a finger landed. `tempo` is the speed under it, once the slider has offered one.
data Landing { x: F64, y: F64, stops_the_page: Bool, tempo: Int? = none }

type Gesture = undecided(Landing) | drag | scroll

pub fn tempo_text(tempo: Int) -> Text { "{tempo / 10}.{tempo % 10}" }

fn touch_of(handle: EventHandle) -> TouchEvent {
  browser.event_of(handle)?.as<TouchEvent>() else panic("it's a touch that's being handled")
}

pub view SpeedSlider(name: Str, deck: Deck, on.tempo: Int) {
  // This is none while no finger is on the slider, so the mouse and the keys go straight through.
  var gesture: Gesture? = none

  fn land(touch: TouchEvent) {
    @gesture = if touch.target_touches is [finger] {
      // A touch can't be canceled if it lands on a page that's still gliding from a swipe.
      stops_the_page = not touch.cancelable
      :undecided(Landing { x: finger.client_x, y: finger.client_y, stops_the_page })
    } else {
      :scroll
    }
  }

  // The way that a finger first sets off decides what it means, until it's lifted.
  fn follow(touch: TouchEvent) {
    some(:undecided(landing)) = @gesture else return
    finger = touch.changed_touches[0]
    (across, down) = ((finger.client_x - landing.x).abs(), (finger.client_y - landing.y).abs())
    if down >= max(across, scroll_reach) {
      @gesture = :scroll
    } else if across >= drag_reach {
      @gesture = :drag
    }
  }

  // A finger that never set off has tapped. The browser reports a very short move only now.
  fn lift(touch: TouchEvent) {
    follow(touch)
    if @gesture is some(:undecided(landing)) and not landing.stops_the_page {
      if landing.tempo is some(tempo) { on.tempo(tempo) }
    }

    if touch.target_touches.is_empty() { @gesture = none }
  }

  // If the tempo isn't passed on, the thumb is put back.
  fn slide_to(tempo: Int) {
    match @gesture {
      none | some(:drag) => on.tempo(tempo)
      some(:undecided(landing)) => @gesture = :undecided(Landing { ..landing, tempo })
      some(:scroll) => {}
    }
  }

  <input
    type="range"
    aria-label="Speed of the {name} record"
    aria-valuetext="{tempo_text(deck.tempo)} beats a minute"
    min={slowest(deck.record)}
    max={fastest(deck.record)}
    value={deck.tempo}
    on.input={slide_to(value)}
    on.touchstart={land(touch_of(event.handle))}
    on.touchmove={follow(touch_of(event.handle))}
    on.touchend={lift(touch_of(event.handle))}
    on.touchcancel={@gesture = none}
    on.pointercancel={if @gesture is not none { @gesture = :scroll }}
  />
}

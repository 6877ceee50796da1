// Where people sit, dance and talk, in the hall's units.
import ../rules/guests { Guest, Tie }
import ../rules/night { Night }
import ./room { aisle_x, window_xs }

pub data Place { x: Int, y: Int }

// People come and go by the foot of the aisle, just out of the picture.
const door = Place { x: aisle_x, y: 540 }

// How far from the aisle each of a pair sits, and how far down the room.
table seating(tie: Tie) -> (Int, Int) {
  :parents     => (340, 284)
  :friends     => (396, 284)
  :sisters     => (358, 364)
  :pen_pals    => (414, 364)
  :bakers      => (442, 444)
  :bandmates   => (386, 444)
  :sweethearts => (330, 444)
}

// On the floor there's no avoiding each other. This is the spot between the two of them.
pub table meeting_place(tie: Tie) -> Place {
  :parents     => Place { x: 480, y: 302 }
  :friends     => Place { x: 345, y: 302 }
  :sisters     => Place { x: 615, y: 302 }
  :pen_pals    => Place { x: 282, y: 420 }
  :bakers      => Place { x: 414, y: 420 }
  :bandmates   => Place { x: 546, y: 420 }
  :sweethearts => Place { x: 678, y: 420 }
}

// The first of two people is on the left.
fn side(guest: Guest, first: Guest) -> Int {
  if guest == first { -1 } else { 1 }
}

// The planner has seated people who have unfinished business on opposite sides of the room.
pub fn seat_of(guest: Guest) -> Place {
  (distance, y) = seating(guest.tie())
  Place { x: aisle_x + distance * side(guest, guest.tie().first), y }
}

pub fn place_of(guest: Guest, night: Night) -> Place {
  if not night.is_in_hall(guest) { return door }
  if night.talks_now().first_where(talk => talk.has(guest)) is some(talk) {
    return Place { x: window_xs[talk.window] + 24 * side(guest, talk.first.guest), y: 204 }
  }

  if night.stance(guest) is not :dancing(_) { return seat_of(guest) }
  middle = meeting_place(guest.tie())
  Place { x: middle.x + 33 * side(guest, guest.tie().first), y: middle.y }
}

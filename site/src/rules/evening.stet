// The running order of each evening: who comes when, and whose taxi is due.
import ./guests { Guest, Tie }
import ./records { bar_beats }
import ./terms { has_walked_in, is_taxi_time }

const last_number = 99

pub type Number = Int where 1 <= it <= last_number
pub type Evening = full_house | numbered(Number)

pub const evenings: List<Evening> =
  [Evening.full_house] + List.filled_by(last_number, index => Evening.numbered(index + 1))

pub fn Evening.title(self) -> Text {
  if self is :numbered(number) { "Evening {number}" } else { "Full house" }
}

pub fn Evening.next(self) -> Evening {
  if self is :numbered(number) and number < last_number {
    :numbered(number + 1)
  } else {
    :numbered(1)
  }
}

// Anything but the number of an evening means Full house.
pub fn evening_named(word: Str) -> Evening {
  number = Number.of(word.parse_digits(10) else return :full_house) else return :full_house
  :numbered(number)
}

// The one of a pair who has a taxi. The other is the latecomer.
pub table passenger_of(tie: Tie) -> Guest {
  :parents     => :geoff
  :friends     => :tom
  :sisters     => :bev
  :pen_pals    => :juno
  :bakers      => :winston
  :bandmates   => :ray
  :sweethearts => :walt
}

claim every tie: Tie { tie.has(passenger_of(tie)) }

// Times are in minutes after eight.
const arrival_minutes = [0, 20, 60, 75, 120, 160, 180]
const taxi_minutes = 30

const first_order: List<Tie> = [
  :parents, :pen_pals, :friends, :bakers, :sisters, :bandmates, :sweethearts,
]

// Seven pairs have 5,040 orders, and each evening is this many on from the one before. The two
// numbers share no factor, so no order comes round again. Changing it would spoil players' links.
const stride = 3113

// When each pair's latecomer comes, in the order of `Tie.all`.
fn deal_minutes(number: Number) -> List<Int> {
  var minutes = List.filled(Tie.all.size, 0), undealt = first_order, rank = (number - 1) * stride
  for minute in arrival_minutes {
    choices = undealt.size
    minutes[Int(undealt.remove(rank % choices))] = minute
    rank /= choices
  }

  minutes
}

const timetable: List<List<Int>> = List.filled_by(last_number, index => deal_minutes(index + 1))

pub fn arrival_minute(number: Number, tie: Tie) -> Int { timetable[number - 1][Int(tie)] }

// The beat on which a pair's latecomer joins the other. Full house has no such times.
pub fn Evening.meeting(self, tie: Tie) -> Int? {
  if self is :numbered(number) { arrival_minute(number, tie) * bar_beats } else { none }
}

// The beat on which a guest walks in, if they're a latecomer.
pub fn Evening.arrival(self, guest: Guest) -> Int? {
  if guest == passenger_of(guest.tie()) { none } else { @meeting(guest.tie()) }
}

// The beat on which a guest's taxi is due, if they have one.
pub fn Evening.taxi_due(self, guest: Guest) -> Int? {
  if guest != passenger_of(guest.tie()) { return none }
  (try @meeting(guest.tie())) + taxi_minutes * bar_beats
}

pub fn Evening.has_come(self, guest: Guest, beat: Int) -> Bool {
  claim result == has_walked_in(guest, self, beat)

  if @arrival(guest) is some(arrival) { arrival <= beat } else { true }
}

pub fn Evening.is_taxi_due(self, guest: Guest, beat: Int) -> Bool {
  claim result == is_taxi_time(guest, self, beat)

  @taxi_due(guest) is some(due) and due <= beat
}

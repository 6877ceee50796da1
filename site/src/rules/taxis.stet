// What the DJ is told of the taxis. A conversation that's still going on is never given away.
import ./evening { passenger_of }
import ./guests { Guest, Tie }
import ./night { Night }
import ./talk { has_got_on, standing }
import ./terms { has_dismissed_taxi, is_passenger, is_taxi_time }

pub type Taxi = booked | waiting | sent_away | gone

// What has become of a guest's taxi, if they have one.
pub fn taxi_of(guest: Guest, night: Night) -> Taxi? {
  claim (result is none) == (night.evening is :full_house or not is_passenger(guest))
  claim if result is some(taxi) {
    taxi
      == if night.departures[Int(guest)] is not none {
        Taxi.gone
      } else if has_dismissed_taxi(guest, night.talks, night.floors.size) {
        Taxi.sent_away
      } else if is_taxi_time(guest, night.evening, night.floors.size) {
        Taxi.waiting
      } else {
        Taxi.booked
      }
  }

  due = try night.evening.taxi_due(guest)
  if night.departure(guest) is not none { return :gone }
  if has_got_on(guest, night.finished_talks()) { return :sent_away }
  if due <= night.beat() { :waiting } else { :booked }
}

// A pair's hopes can end in two ways: by a second quarrel, or by a taxi that takes one of them.
pub type Prospects = untried | one_more_try | not_tonight | made_up

pub fn prospects(tie: Tie, night: Night) -> Prospects {
  if night.departure(passenger_of(tie)) is not none { return :not_tonight }
  match standing(tie, night.finished_talks()) {
    :unspoken => :untried
    :quarreled => :one_more_try
    :broken => :not_tonight
    :mended => :made_up
  }
}

// Those who can still be helped come first, earliest taxi first.
pub fn by_urgency(night: Night) -> List<Tie> {
  Tie.all.sorted_by(tie => {
    (prospects(tie, night) is :not_tonight | :made_up, night.evening.meeting(tie) else 0)
  })
}

// The words that the claims are written in, spelled out from the brief and README.md. They read the
// tables of moods, nerves, ties and running orders, but none of the code's helpers or constants, so
// that a slip in one of those can't change a claim as well. Keep it that way, however alike the two
// look.
import ./call { Call }
import ./evening { Evening, arrival_minute }
import ./guests { Guest, Mood, Tie, mood_of }
import ./mixer { Mixer }
import ./records { Record }
import ./stance { Stance }
import ./talk { Talk }

// How many beats of a blend have gone by. It's negative until one has begun.
pub spec fn beats_blended(mixer: Mixer) -> Int {
  if mixer.blend is some(blend) { blend.elapsed } else { -1 }
}

// Whether the DJ has asked for a cut, and the new record has yet to take over.
pub spec fn is_cutting(mixer: Mixer) -> Bool { mixer.blend is some(blend) and blend.length == :cut }

pub spec fn is_coming_in(record: Record, mixer: Mixer) -> Bool {
  beats_blended(mixer) >= 0 and mixer.cued is some(deck) and deck.record == record
}

pub spec fn can_be_heard(record: Record, mixer: Mixer) -> Bool {
  record == mixer.playing.record or is_coming_in(record, mixer)
}

pub spec fn is_in_history(record: Record, guest: Guest) -> Bool {
  mood_of(guest, record) is not none
}

// Someone who knows both records of a blend is stirred by the new one.
pub spec fn stirs(record: Record, guest: Guest, mixer: Mixer) -> Bool {
  can_be_heard(record, mixer) and is_in_history(record, guest) and every other: Record {
    if is_coming_in(other, mixer) and is_in_history(other, guest) { other == record }
  }
}

pub spec fn responds_to(record: Record, stance: Stance) -> Bool {
  match stance {
    :idle => false
    :listening(heard, _) | :dancing(heard) => heard == record
  }
}

pub spec fn takes_part(guest: Guest, talk: Talk) -> Bool {
  guest == talk.first.guest or guest == talk.second.guest
}

pub spec fn share_a_guest(talk: Talk, other: Talk) -> Bool {
  takes_part(talk.first.guest, other) or takes_part(talk.second.guest, other)
}

// Someone sore quarrels unless the other is tender.
pub spec fn is_quarrel(talk: Talk) -> Bool {
  one = mood_of(talk.first.guest, talk.first.record)
  other = mood_of(talk.second.guest, talk.second.record)
  (one == Mood.sore and other != Mood.tender) or (other == Mood.sore and one != Mood.tender)
}

pub spec fn is_between(tie: Tie, talk: Talk) -> Bool {
  takes_part(tie.first, talk) and takes_part(tie.second, talk)
}

pub spec fn is_small_talk(talk: Talk) -> Bool {
  every tie: Tie { not is_between(tie, talk) }
}

// A conversation lasts 32 beats.
pub spec fn is_under_way(talk: Talk, beat: Int) -> Bool { 0 <= beat - talk.start < 32 }

pub spec fn is_in_conversation(guest: Guest, talks: [Talk], beat: Int) -> Bool {
  talks.any(talk => takes_part(guest, talk) and is_under_way(talk, beat))
}

// Whether two guests danced through all of the `count` beats before beat `end`.
pub spec fn shared_floor(
  floors: [List<Guest>],
  one: Guest,
  other: Guest,
  count: Int,
  end: Int,
) -> Bool {
  count <= end <= floors.size
    and every beat in end - count..end { floors[beat].has(one) and floors[beat].has(other) }
}

// The hall has three windows, and two people need one of them to talk.
pub spec fn has_free_window(talks: [Talk], beat: Int) -> Bool {
  any window in 0..3 {
    every talk in talks { not (is_under_way(talk, beat) and talk.window == window) }
  }
}

// A pair get two tries at making up.
pub spec fn has_a_try_left(tie: Tie, talks: [Talk]) -> Bool {
  talks.count(talk => is_between(tie, talk)) < 2
    and every talk in talks { not is_between(tie, talk) or is_quarrel(talk) }
}

pub spec fn have_spoken(one: Guest, other: Guest, talks: [Talk]) -> Bool {
  talks.any(talk => takes_part(one, talk) and takes_part(other, talk))
}

pub spec fn are_a_pair(one: Guest, other: Guest) -> Bool {
  any tie: Tie {
    (one == tie.first and other == tie.second) or (one == tie.second and other == tie.first)
  }
}

pub spec fn is_passenger(guest: Guest) -> Bool {
  guest is :geoff | :juno | :tom | :winston | :bev | :ray | :walt
}

// Whether a guest's pair were given a time that's at least `minutes` before this beat.
spec fn is_past_time(guest: Guest, evening: Evening, minutes: Int, beat: Int) -> Bool {
  evening is :numbered(number) and any tie: Tie {
    (guest == tie.first or guest == tie.second)
      and 4 * (arrival_minute(number, tie) + minutes) <= beat
  }
}

pub spec fn has_walked_in(guest: Guest, evening: Evening, beat: Int) -> Bool {
  evening is :full_house or is_passenger(guest) or is_past_time(guest, evening, 0, beat)
}

pub spec fn is_taxi_time(guest: Guest, evening: Evening, beat: Int) -> Bool {
  is_passenger(guest) and is_past_time(guest, evening, 30, beat)
}

pub spec fn hears_a_memory(guest: Guest, mixer: Mixer) -> Bool {
  any record: Record { can_be_heard(record, mixer) and is_in_history(record, guest) }
}

// Whether a guest has finished a conversation that wasn't a quarrel.
pub spec fn has_dismissed_taxi(guest: Guest, talks: [Talk], beat: Int) -> Bool {
  talks.any(talk => takes_part(guest, talk) and not is_quarrel(talk) and talk.start + 32 <= beat)
}

pub spec fn was_called(guest: Guest, calls: [Call], beat: Int) -> Bool {
  calls.any(call => call.guest == guest and call.beat == beat)
}

pub spec fn hears_a_clash(guest: Guest, mixer: Mixer) -> Bool {
  mixer.blend is some(blend) and blend.drift.abs() > guest.nerve.tolerance
}

// How a guest who responds to the music gets from one beat to the next, if nobody calls them. They
// count the beats that they hear, from 0 again after a clash, and get up when they've had enough.
pub spec fn takes_usual_time(guest: Guest, before: Stance, after: Stance, mixer: Mixer) -> Bool {
  after is :idle
    or if before is :idle or hears_a_clash(guest, mixer) {
      after is :listening(_, 0)
    } else if before is :listening(_, heard) and heard + 1 < guest.nerve.hesitation {
      after is :listening(_, beats) and beats == heard + 1
    } else {
      after is :dancing(_)
    }
}

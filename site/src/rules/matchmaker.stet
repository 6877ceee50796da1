// Who would like to talk to whom. These are only wishes, and `Night` decides which are allowed.
import ./guests { Guest, Tie, tie_between }
import ./night { Night }
import ./records { Record, phrase_beats }
import ./talk { standing }
import ./terms { are_a_pair, beats_blended, has_a_try_left, have_spoken, responds_to, shared_floor }

// People with nothing to settle take longer to get talking.
const small_talk_wait = 2 * phrase_beats

// A pair need a try left. Any other two need all that small talk takes.
pub spec fn may_wish(night: Night, one: Guest, other: Guest) -> Bool {
  if are_a_pair(one, other) {
    any tie: Tie {
      one == tie.first and other == tie.second and has_a_try_left(tie, night.talks)
    }
  } else {
    not have_spoken(one, other, night.talks)
      and beats_blended(night.mixer) >= 32
      and shared_floor(night.floors, one, other, 32, night.floors.size)
      and every record: Record {
        not (responds_to(record, night.stances[Int(one)])
          and responds_to(record, night.stances[Int(other)]))
      }
  }
}

// Those who have unfinished business come first.
pub fn wishes(night: Night) -> List<(Guest, Guest)> {
  claim every tie: Tie {
    if beats_blended(night.mixer) >= 0 and has_a_try_left(tie, night.talks) {
      result.has((tie.first, tie.second))
    }
  }

  claim every (one, other) in result { may_wish(night, one, other) }

  if not night.mixer.is_blending() { return [] }
  var wished =
    Tie.all.filter(tie => standing(tie, night.talks).is_open()).map(tie => (tie.first, tie.second))

  // Small talk waits for a quiet moment, so that it never takes the last window.
  if not night.talks_now().is_empty() { return wished }
  minglers = night.dancers().filter(guest => is_mingling(night, guest))
  for index, one in minglers {
    for other in minglers[index + 1..] {
      if would_chat(night, one, other) { wished.push((one, other)) }
    }
  }

  wished
}

// Nobody mingles once they've made up with the person who matters, or while that may yet happen in
// this blend.
fn is_mingling(night: Night, guest: Guest) -> Bool {
  tie = guest.tie()
  match standing(tie, night.talks) {
    :mended => false
    :broken => true
    :unspoken | :quarreled => night.stance(tie.first) is :idle or night.stance(tie.second) is :idle
  }
}

// Small talk is between people from different records, who haven't spoken yet.
fn would_chat(night: Night, one: Guest, other: Guest) -> Bool {
  claim if result { may_wish(night, one, other) }

  tie_between(one, other) is none
    and night.stance(one).record() != night.stance(other).record()
    and night.shared_beats(one, other) >= small_talk_wait
    and not night.talks.any(talk => talk.has(one) and talk.has(other))
}

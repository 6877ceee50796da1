// How one guest responds to the music.
import ./guests { Guest }
import ./mixer { Mixer }
import ./records { Record }
import ./terms { can_be_heard, hears_a_clash, is_in_history, responds_to, stirs, takes_usual_time }

// A guest who's listening has recognized a record, and has heard `beats` of it from their seat.
pub type Stance = idle | listening(record: Record, beats: Int) | dancing(record: Record)

// The record that the guest is responding to.
pub fn Stance.record(self) -> Record? {
  claim every record: Record { (result == record) == responds_to(record, self) }

  match self {
    :idle => none
    :listening(record, _) | :dancing(record) => record
  }
}

// Someone who knows both records of a blend is taken up by the new one.
fn stirring_record(guest: Guest, mixer: Mixer) -> Record? {
  if mixer.incoming() is some(record) and guest.remembers(record) { return record }
  if guest.remembers(mixer.playing.record) { mixer.playing.record } else { none }
}

// What a guest does on this beat, given what they were doing on the last. A call does away with
// their time to get up, and with nothing else.
pub fn respond(guest: Guest, stance: Stance, mixer: Mixer, is_called: Bool = false) -> Stance {
  claim every record: Record { responds_to(record, result) == stirs(record, guest, mixer) }
  claim if result is :idle {
    every record: Record {
      not (can_be_heard(record, mixer) and is_in_history(record, guest))
    }
  }

  // Nobody dances through a clash, and nobody sits down during their tune without one.
  claim if mixer.drift().abs() > guest.nerve.tolerance { result is not :dancing(_) }
  claim if stance is :dancing(_) and result is :listening(_, _) {
    mixer.drift().abs() > guest.nerve.tolerance
  }

  claim is_called or takes_usual_time(guest, stance, result, mixer)
  claim if is_called and result is :listening(_, _) { hears_a_clash(guest, mixer) }

  record = stirring_record(guest, mixer) else return :idle
  if mixer.drift().abs() > guest.nerve.tolerance { return :listening(record, 0) }
  if is_called { return :dancing(record) }
  match stance {
    :idle => :listening(record, 0)
    :listening(_, beats) if beats + 1 < guest.nerve.hesitation => :listening(record, beats + 1)
    else => :dancing(record)
  }
}

// The notes that guests leave at the booth. None of them gives a record's whole title.
import ../rules/evening { Evening }
import ../rules/guests { Guest, mood_of }
import ../rules/night { Night }
import ../rules/records { Record, phrase_beats }
import ../rules/terms { has_walked_in }
import ./notebook { Notebook }

// `phrase` is how far into the night it arrives, in Full house.
pub data Request { phrase: Int, guest: Guest, record: Record, words: Text }

// Someone who's sore about a record is asking you not to play it.
pub fn Request.is_warning(self) -> Bool { mood_of(@guest, @record) == :sore }

fn note(phrase: Int, guest: Guest, record: Record, words: Str) -> Request {
  Request { phrase, guest, record, words }
}

const requests: List<Request> = [
  note(0, :kit, :cherry, "um. grandpa’s soul record? it’s named after a drink. no worries if not"),
  note(0, :priya, :foxes, "The stompy one from 2011, with the animal. No reason."),
  note(0, :mo, :telephone, "The PHONE one!! Eighties!! I don’t care WHO else is dancing"),
  note(4, :carol, :umbrella, "Sorry to bother you. Is there one about needing a raincoat?"),
  note(4, :geoff, :thunder, "Anything but the power ballad. I am begging you."),
  note(8, :bev, :cherry, "MOM’S ONE. 1966. Fruit on the front. Mwah"),
  note(8, :dez, :umbrella, "Britpop, if you have it. It was always on in the van."),
  note(12, :winston, :foxes, "Nothing from 2011. Thank you."),
  note(12, :winston, :ferry, "A little reggae would be civilized. I may take some persuading."),
  note(16, :walt, :whistle, "The one from the year of the moon landing. Allow time for my knees."),
  note(16, :odette, :ferry, "There was a song about a boat. I was on the boat."),
  note(20, :walt, :lighthouse, "Have you the oldest one in the box? I waited for a girl to it."),
  note(20, :odette, :lighthouse, "If you own any doo-wop, kindly sit on it."),
  note(24, :lenny, :whistle, "Folk tune, bird on the sleeve. Don’t tell Ray I asked."),
  note(24, :ray, :thunder, "IRON SWAN!!! Or failing that, anything with lightning on it"),
  note(28, :ray, :sunrise, "Play that house track and I’m telling everyone what Lenny did."),
  note(28, :tom, :telephone, "Got any synth-pop? I have won prizes."),
  note(32, :juno, :houseplant, "the slowest thing you have pls. it reminds me of someone"),
  note(32, :dez, :pineapple, "Something tropical! The spiky fruit one!"),
  note(36, :bev, :houseplant, "NOT the sleepy new one. Not tonight."),
  note(36, :geoff, :umbrella, "Nell’s rainy day song, from when she was four? That’s 1997."),
  note(40, :odette, :pineapple, "Coco somebody. The swimming song. I am not too old."),
  note(40, :mo, :foxes, "The one with the pointy ears on the cover. I’ll cry. Do it anyway"),
]

// In an evening, a pair hand in all of theirs when the latecomer arrives.
fn Request.handed_in(self, evening: Evening) -> Int {
  evening.meeting(@guest.tie()) else (@phrase * phrase_beats)
}

// The requests that have arrived, and whose writers are still here and haven't heard their record
// tonight, newest first.
pub fn waiting(night: Night, notebook: Notebook) -> List<Request> {
  // No request is from someone who isn't in the hall.
  claim every request in result {
    has_walked_in(request.guest, night.evening, night.floors.size)
      and night.departures[Int(request.guest)] is none
  }

  pile = requests.reversed().filter(request => {
    request.handed_in(night.evening) <= night.beat()
      and night.departure(request.guest) is none
      and not notebook.saw_tonight(request.guest, request.record)
  })

  pile.sorted_by(request => -request.handed_in(night.evening))
}

test "every request is for a record in its writer's history, and everyone writes one" {
  expect requests.all(request => request.guest.remembers(request.record))
  expect Guest.all.all(guest => requests.any(request => request.guest == guest))
}

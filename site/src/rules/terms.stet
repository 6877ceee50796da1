// The words that the claims are written in. They're spelled out here from the brief and README.md,
// and call none of the code's helpers, so that a slip in a helper can't change a claim as well.
import ./guests { Guest, Mood, Tie, mood_of }
import ./talk { Talk }

pub spec fn takes_part(guest: Guest, talk: Talk) -> Bool {
  guest == talk.first.guest or guest == talk.second.guest
}

pub spec fn share_a_guest(talk: Talk, other: Talk) -> Bool {
  takes_part(talk.first.guest, other) or takes_part(talk.second.guest, other)
}

// Someone sore quarrels unless the other is tender.
pub spec fn is_quarrel(talk: Talk) -> Bool {
  one = mood_of(talk.first.guest, talk.first.record)
  other = mood_of(talk.second.guest, talk.second.record)
  (one == Mood.sore and other != Mood.tender) or (other == Mood.sore and one != Mood.tender)
}

pub spec fn is_between(tie: Tie, talk: Talk) -> Bool {
  takes_part(tie.first, talk) and takes_part(tie.second, talk)
}

pub spec fn is_small_talk(talk: Talk) -> Bool {
  every tie: Tie { not is_between(tie, talk) }
}

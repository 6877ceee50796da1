// Who leaves with whom at midnight.
import ./guests { Guest, Tie }
import ./night { Night }
import ./talk { Talk }
import ./terms { has_walked_in, is_between, is_quarrel, is_small_talk, share_a_guest, takes_part }

fn are_apart(talk: Talk, other: Talk) -> Bool {
  not talk.has(other.first.guest) and not talk.has(other.second.guest)
}

spec fn counts_as_much(talk: Talk, other: Talk) -> Bool {
  not is_small_talk(talk) or (is_small_talk(other) and talk.start >= other.start)
}

// The conversations whose two guests leave together. Settling old business outweighs small talk,
// and of two chats the later one counts.
pub fn couples(talks: [Talk]) -> List<Talk> {
  // Two people leave together only if they talked and didn't quarrel.
  claim every talk in result { talks.has(talk) and not is_quarrel(talk) }

  // Nobody leaves with two people.
  claim every later in 0..result.size {
    every earlier in 0..later { not share_a_guest(result[earlier], result[later]) }
  }

  // Two people who got on never both go home alone. If they part, it's because one of them made up
  // with someone or had a later chat.
  claim every talk in talks {
    is_quarrel(talk)
      or result.any(couple => share_a_guest(couple, talk) and counts_as_much(couple, talk))
  }

  // A pair who have made up leave with each other.
  claim every tie: Tie {
    every talk in talks {
      if is_between(tie, talk) and not is_quarrel(talk) {
        result.any(couple => is_between(tie, couple))
      }
    }
  }

  var chosen = List<Talk>()
  ranked = talks.sorted_by(talk => (talk.tie() is none, -talk.start))
  for at, talk in ranked {
    invariant every seen in ranked[..at] {
      is_quarrel(seen)
        or chosen.any(couple => share_a_guest(couple, seen) and counts_as_much(couple, seen))
    }

    invariant every couple in chosen { ranked[..at].has(couple) }

    prove every seen in ranked[..at] { counts_as_much(seen, talk) }

    if talk.is_warm() and chosen.all(couple => are_apart(couple, talk)) { chosen.push(talk) }
  }

  chosen
}

pub fn singles(couples: [Talk]) -> List<Guest> {
  claim every guest: Guest {
    result.has(guest) == not couples.any(couple => takes_part(guest, couple))
  }

  Guest.all.filter(guest => not couples.any(couple => couple.has(guest)))
}

// `absent` is those who hadn't come when the night ended.
pub data Account { couples: List<Talk>, alone: List<Guest>, absent: List<Guest> }

pub fn account(night: Night) -> Account {
  claim result.couples == couples(night.talks)

  // Everyone is in just one place: in a couple, alone, or among those who never got there.
  claim every guest: Guest {
    has_come = has_walked_in(guest, night.evening, night.floors.size)
    is_coupled = result.couples.any(couple => takes_part(guest, couple))
    result.absent.has(guest) == not has_come
      and result.alone.has(guest) == (has_come and not is_coupled)
      and (has_come or not is_coupled)
  }

  // Whoever went early leaves alone.
  claim every guest: Guest {
    if night.departures[Int(guest)] is not none { result.alone.has(guest) }
  }

  together = couples(night.talks)
  Account {
    alone: singles(together).filter(guest => night.has_come(guest)),
    absent: Guest.all.filter(guest => not night.has_come(guest)),
    couples: together,
  }
}

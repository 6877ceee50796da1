// Who leaves with whom at midnight.
import ./guests { Guest }
import ./talk { Talk }

fn are_apart(talk: Talk, other: Talk) -> Bool {
  not talk.has(other.first.guest) and not talk.has(other.second.guest)
}

// The conversations whose two guests leave together. Settling old business outweighs small talk,
// and of two chats the later one counts.
pub fn couples(talks: [Talk]) -> List<Talk> {
  // Two people leave together only if they talked and didn't quarrel.
  claim every talk in result { talks.has(talk) and talk.is_warm() }

  // Nobody leaves with two people.
  claim every later in 0..result.size {
    every earlier in 0..later { are_apart(result[earlier], result[later]) }
  }

  // Two people who got on never both go home alone.
  claim every talk in talks {
    not talk.is_warm() or result.any(couple => not are_apart(couple, talk))
  }

  var chosen = List<Talk>()
  ranked = talks.sorted_by(talk => (talk.tie() is none, -talk.start))
  for at, talk in ranked {
    invariant every seen in ranked[..at] {
      not seen.is_warm() or chosen.any(couple => not are_apart(couple, seen))
    }

    if talk.is_warm() and chosen.all(couple => are_apart(couple, talk)) { chosen.push(talk) }
  }

  chosen
}

pub fn singles(couples: [Talk]) -> List<Guest> {
  claim every guest: Guest {
    result.has(guest) == not couples.any(couple => couple.has(guest))
  }

  Guest.all.filter(guest => not couples.any(couple => couple.has(guest)))
}

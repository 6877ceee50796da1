// What the DJ says into the microphone, and what they're told when a call is refused.
import ../rules/call { Refusal }
import ../rules/guests { Guest }

pub fn dedication(guests: [Guest]) -> Text {
  require not guests.is_empty()

  names = guests.map(guest => guest.called)
  last = names.size - 1
  others = if last == 0 { "" } else { "{names[..last].join(", ")} and " }
  "{others}{names[last]}, this one’s for you!"
}

expect dedication([:kit]) == "Kit, this one’s for you!"
expect dedication([:walt, :mo]) == "Walt and Mo, this one’s for you!"
expect dedication([:kit, :winston, :walt]) == "Kit, Winston and Walt, this one’s for you!"

pub fn explain(refusal: Refusal, guest: Guest) -> Text {
  match refusal {
    :already_called => "{guest.called} has heard you."
    :dancing => "{guest.called} is already dancing."
    :none_left => "You’ve made tonight’s three calls."
    :away => "{guest.called} isn’t in the hall."
    :talking => "{guest.called} is busy talking."
    :not_their_song => "{guest.called} needs one of their records."
    :clash => "{guest.called} won’t dance to a clash."
  }
}

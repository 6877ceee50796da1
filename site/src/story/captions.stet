// The words under the photographs at the end of the night.
import ../rules/evening { Evening }
import ../rules/guests { Guest, Tie }
import ../rules/night { Night }
import ../rules/talk { Talk, standing }
import ./dialogue { Variant, variant_of }
import ./news { excuse, reason }

pub fn couple_caption(talk: Talk, evening: Evening) -> Text {
  is_laughing = talk.tone() == :laughter
  match talk.bond() {
    :pair(tie) => reunion(tie, is_laughing, evening)
    :relatives => relatives(is_laughing, variant_of(talk))
    :unrelated => new_friends(is_laughing, variant_of(talk))
  }
}

table reunion(tie: Tie, is_laughing: Bool, evening: Evening) -> Str {
  :parents     | true  | :full_house  => "Shared a taxi, purely to save money. It was seen going round the park twice."
  :parents     | true  | :numbered(_) => "Sent one taxi away and shared the next. It was seen going round the park twice."
  :parents     | false | _            => "Walked the dog home together. The dog has been relieved of its duties."
  :friends     | true  | _            => "Left by the fire exit, with the bouquet. Nobody saw her catch it."
  :friends     | false | _            => "She gave the sweater back at last. They both went home in it."
  :sisters     | true  | _            => "Went off to see what else Mom kept in the piano."
  :sisters     | false | _            => "At one in the morning the neighbors heard a duet, with both halves."
  :pen_pals    | true  | _            => "Left arguing about who lost the castle. They’re rebuilding on Tuesday."
  :pen_pals    | false | _            => "Missed the last bus on purpose, and said good night in person."
  :bakers      | true  | _            => "Took the top tier away for further criticism."
  :bakers      | false | _            => "Went straight to the bakery. The apron still fits."
  :bandmates   | true  | _            => "Drove off with the sunroof open and a cape streaming out of it."
  :bandmates   | false | _            => "Sat in the van till dawn, and wrote the second verse."
  :sweethearts | true  | _            => "Gone to the seaside. They have agreed on a pier, in writing."
  :sweethearts | false | _            => "Left arm in arm, sixty-six years late. It was the left sock."
}

table relatives(is_laughing: Bool, variant: Variant) -> Str {
  true  | 0 => "Left with the centerpiece. It will be a family heirloom by spring."
  true  | 1 => "Did impressions of the whole family, all the way to the parking lot."
  true  | _ => "Left swapping family stories, and improving every one."
  false | 0 => "Got the family albums out, and were still turning pages at three."
  false | 1 => "Years of family dinners, and they still had things to tell each other."
  false | _ => "Left arm in arm. They’re sitting together at the next family dinner."
}

// Those who laughed take away something from their talk, in `small_talk` in dialogue.stet.
table new_friends(is_laughing: Bool, variant: Variant) -> Str {
  true  | 0 => "Nobody saw this friendship coming. They took the centerpiece with them."
  true  | 1 => "Went looking for fries, with their pockets full of little quiches."
  true  | _ => "Left still practicing the thing with the elbows."
  false | 0 => "Shared a ride, and sat talking outside with the meter running."
  false | 1 => "Took the long way to the station, to hear the rest of the story."
  false | _ => "Left under one umbrella. They’re having lunch on Sunday."
}

// The words for a guest who isn't in a couple, whether they stayed, went early or never got there.
pub fn guest_caption(guest: Guest, night: Night) -> Text {
  tie = guest.tie()
  if not night.has_come(guest) { return excuse(tie) }

  // A pair who have talked and aren't a couple can only have quarreled.
  if standing(tie, night.talks) != :unspoken {
    other = if guest == tie.first { tie.second } else { tie.first }
    return "Quarreled with {other.called}, and has since thought of the perfect reply."
  }

  if night.departure(guest) is not none { return reason(tie) }
  stayed_alone(guest, night.evening, night.talks.any(talk => talk.has(guest)))
}

// In a numbered evening, nobody does without a taxi that may be waiting, or notices someone who may
// never have come.
table stayed_alone(guest: Guest, evening: Evening, has_chatted: Bool) -> Str {
  :mo      | _            | _     => "Took the flowers home, and told the dog to tell him he looked well."
  :geoff   | _            | _     => "Stacked chairs until he was asked to stop."
  :priya   | _            | _     => "Went home carrying her shoes, and slept in the sweater."
  :tom     | :full_house  | _     => "Typed a message, deleted it, and missed his stop."
  :tom     | :numbered(_) | _     => "Typed a message on the way home, and deleted it."
  :bev     | _            | _     => "Sang all the way home, leaving gaps for the harmony."
  :carol   | _            | _     => "Went home and dusted the piano."
  :juno    | _            | _     => "Logged on at one, just to see who was there."
  :kit     | _            | false => "Nearly said hello to somebody. Twice."
  :kit     | _            | true  => "Said hello to somebody, though not to the one who mattered."
  :winston | _            | _     => "Stayed to the very end, though the ovens go on at four."
  :dez     | _            | _     => "Drove past the bakery, slowly, with the lights off."
  :ray     | :full_house  | _     => "Walked home rather than accept a ride in that van."
  :ray     | :numbered(_) | _     => "Hummed a bass line all the way home, with nobody to keep time."
  :lenny   | _            | _     => "Drove home with seven empty seats."
  :walt    | :full_house  | _     => "Thought that one of the ladies looked familiar."
  :walt    | :numbered(_) | _     => "Wound his watch, and thought about a pier."
  :odette  | _            | _     => "Waited by the door a little longer than she needed to."
}

// What the newlyweds write to the DJ, by how many pairs made up, who left together, and how many
// guests never got there.
pub fn thanks(mended: Int, couples: [Talk], absent: Int) -> Text {
  friends = couples.count(couple => couple.bond() == :unrelated)
  thanks_for(mended, friends, couples.count(couple => couple.bond() == :relatives), absent)
}

table thanks_for(mended: Int, friends: Int, related: Int, absent: Int) -> Str {
  0     | 0 | 0 | 0 => "Lovely music. Everyone went home exactly as they came."
  0     | 0 | 0 | _ => "Lovely music. Those who got here went home exactly as they came."
  0     | 0 | _ | _ => "The old feuds are all intact, but it was good to see family leave together."
  0     | _ | 0 | _ => "The old feuds are all intact, but we saw new friends leave together."
  0     | _ | _ | _ => "The old feuds are all intact, but we saw new friends leave together. Some of the family did, too."
  1..=2 | _ | _ | _ => "We saw who was talking by the window. That alone was worth the cake."
  3..=4 | _ | _ | _ => "Half the family is speaking again. We may have to get a bigger table."
  5..=6 | _ | _ | _ => "We don’t know what you did, but the holidays are going to be very crowded."
  else              => "Every last one of them. We only asked for a bit of disco."
}

// What's said in a conversation. Each says what their record stirred, and then they get to the
// point.
import ../rules/guests { Guest, Mood, Tie }
import ../rules/talk { Speaker, Talk, Tone, talk_beats }
import ./memories { memory_of }

pub data Line { guest: Guest, mood: Mood, words: Text }

const line_count = 4

// Small talk has three versions in each tone.
pub type Variant = Int where 0 <= it < 3

// The same two guests always get the same version. Their caption is chosen by it too, since that
// may take its centerpiece, quiches or elbows from what they said.
pub fn variant_of(talk: Talk) -> Variant { (Int(talk.first.guest) + Int(talk.second.guest)) % 3 }

pub fn lines_of(talk: Talk) -> [Line; line_count] {
  (opening, reply) = match talk.bond() {
    :pair(tie) => old_business(tie, talk.tone())
    :relatives => family_talk(talk.tone(), variant_of(talk))
    :unrelated => small_talk(talk.tone(), variant_of(talk))
  }

  [recall(talk.first), recall(talk.second), say(talk.first, opening), say(talk.second, reply)]
}

// The lines that have been spoken by this beat of the night. The last may still be in the air.
pub fn lines_by(talk: Talk, beat: Int) -> List<Line> {
  spoken = (beat - talk.start).floor_div(talk_beats / line_count) + 1
  lines_of(talk)[..spoken.clamp(0, line_count)]
}

fn say(speaker: Speaker, words: Str) -> Line {
  Line { guest: speaker.guest, mood: speaker.mood(), words }
}

fn recall(speaker: Speaker) -> Line {
  say(speaker, memory_of(speaker.guest, speaker.record) else panic("every memory has a line"))
}

// The tie's first guest speaks first.
table old_business(tie: Tie, tone: Tone) -> (Str, Str) {
  :parents     | :laughter       => ("You still dance like a man putting out a fire.", "And you still stand close enough to get burned.")
  :parents     | :heart_to_heart => ("We made one good thing, didn’t we?", "Look at her, Mo. We made the best thing.")
  :parents     | :quarrel        => ("Twelve years, and you still have my fondue set.", "It was a gift to BOTH of us, Maureen.")
  :friends     | :laughter       => ("Are we ever going to mention that kiss?", "I had a whole slide on it. They cut my speech.")
  :friends     | :heart_to_heart => ("It was your sweater, Tom.", "I know. I’ve been cold for sixteen years.")
  :friends     | :quarrel        => ("You could have called. Once, in sixteen years.", "I didn’t want to give you something else to laugh at.")
  :sisters     | :laughter       => ("Keep the piano. It’s where I hid Mom’s gin.", "I know, Bev. Why do you think I wanted it?")
  :sisters     | :heart_to_heart => ("I never wanted the piano. I wanted you to ask.", "I can only play my half of the duet.")
  :sisters     | :quarrel        => ("You don’t even PLAY the piano, Carol.", "At least I dust it.")
  :pen_pals    | :laughter       => ("Wait. I know that laugh. Are you toast_wizard?", "You’re MothQueen? You owe me a castle!")
  :pen_pals    | :heart_to_heart => ("I know your voice. You used to say good night to me.", "I kept saying it for a while, after you logged off.")
  :pen_pals    | :quarrel        => ("It’s you, isn’t it? You just vanished.", "I invited you. You left it on read.")
  :bakers      | :laughter       => ("That wedding cake is dry. Who made it?", "You know I did, Dad. You’ve had three slices.")
  :bakers      | :heart_to_heart => ("Your apron is still on the hook, son.", "I still wake up at four. I might as well come in.")
  :bakers      | :quarrel        => ("Forty years I built that shop for you.", "And you never once asked if I liked bread.")
  :bandmates   | :laughter       => ("Tell me you’ve still got the cape.", "Ray, I’m wearing it under this.")
  :bandmates   | :heart_to_heart => ("I never found anyone else who could keep time with me.", "I only bought the van so that we could tour.")
  :bandmates   | :quarrel        => ("A van, Lenny. You sold us for a van.", "It had a SUNROOF.")
  :sweethearts | :laughter       => ("Hold on. That town had TWO piers?", "Sixty-six years, Walter, and you never bought a map.")
  :sweethearts | :heart_to_heart => ("I did come, you know. I had a ring in my sock.", "Well, I’m here now. Which sock?")
  :sweethearts | :quarrel        => ("You never came, Odette.", "I never came? I? Good evening, Walter.")
}

// These have to suit any two of a family, whatever their ages, and in-laws too.
table family_talk(tone: Tone, variant: Variant) -> (Str, Str) {
  :laughter       | 0 => ("Nobody in this family has ever been able to dance.", "And it has never stopped a single one of us.")
  :laughter       | 1 => ("You did that same move at the last family wedding.", "And I’ll be doing it at the next.")
  :laughter       | _ => ("I’m telling that one at every family dinner.", "Do. I’ve been saving up stories about you.")
  :heart_to_heart | 0 => ("All these years, and we’ve never talked about it.", "You try getting a word in, in this family.")
  :heart_to_heart | 1 => ("We shouldn’t need a wedding to talk like this.", "Come over on Sunday. You know where the key is.")
  :heart_to_heart | _ => ("I don’t say it enough, but I’m glad we’re family.", "Don’t. You know how easily I cry.")
  :quarrel        | 0 => ("You do this at every family gathering.", "And you bring it up at every single one.")
  :quarrel        | 1 => ("This is that Christmas all over again.", "We agreed never to mention that Christmas.")
  :quarrel        | _ => ("Wait till the rest of the family hears about this.", "Go ahead. They’ve always liked me better.")
}

table small_talk(tone: Tone, variant: Variant) -> (Str, Str) {
  :laughter       | 0 => ("Where have they been hiding you all night?", "Behind the centerpiece. Come and see it.")
  :laughter       | 1 => ("You’re the best thing at this wedding.", "You haven’t tried the little quiches.")
  :laughter       | _ => ("Show me that thing you did with your elbows.", "It can’t be taught. But I’ll try.")
  :heart_to_heart | 0 => ("I’ve never told anyone that.", "Then I’ll take good care of it.")
  :heart_to_heart | 1 => ("Funny, what a song can hold.", "Stay here a minute. Tell me the rest.")
  :heart_to_heart | _ => ("Weddings always do this to me.", "Have my napkin. It’s shaped like a swan.")
  :quarrel        | 0 => ("I don’t think you were listening.", "And I think you’re standing on my foot.")
  :quarrel        | 1 => ("Well, this has been a conversation.", "Let’s never have another.")
  :quarrel        | _ => ("Whose side are you from, anyway?", "The other one.")
}

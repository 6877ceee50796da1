// A conversation between two guests, and the tone that their memories give it.
import ./guests { Guest, Mood, Tie, are_related, mood_of, tie_between }
import ./records { Record }
import ./terms { has_a_try_left, is_between, is_quarrel, is_small_talk }

pub const talk_beats = 32

// The hall has this many windows where two people can hear each other.
pub const window_count = 3

// One side of a conversation: a guest, and the record that they were dancing to.
pub data Speaker { guest: Guest, record: Record } where guest.remembers(record)

pub fn Speaker.mood(self) -> Mood {
  mood_of(@guest, @record) else panic("a speaker remembers their record")
}

pub type Tone = laughter | heart_to_heart | quarrel

// Only tenderness can disarm someone who's sore.
pub table tone_of(one: Mood, other: Mood) -> Tone {
  :sore   | :tender => :heart_to_heart
  :tender | :sore   => :heart_to_heart
  :sore   | _       => :quarrel
  _       | :sore   => :quarrel
  :giddy  | _       => :laughter
  _       | :giddy  => :laughter
  _       | _       => :heart_to_heart
}

claim every one: Mood {
  every other: Mood { tone_of(one, other) == tone_of(other, one) }
}

// `start` is the beat of the night on which it began.
pub data Talk { first: Speaker, second: Speaker, start: Int, window: Int }

pub fn Talk.has(self, guest: Guest) -> Bool { @first.guest == guest or @second.guest == guest }

pub fn Talk.is_on_at(self, beat: Int) -> Bool { @start <= beat < @start + talk_beats }

pub fn Talk.has_ended_by(self, beat: Int) -> Bool { @start + talk_beats <= beat }

pub fn Talk.tone(self) -> Tone { tone_of(@first.mood(), @second.mood()) }

pub fn Talk.is_warm(self) -> Bool { @tone() != :quarrel }

pub fn Talk.tie(self) -> Tie? {
  claim every tie: Tie { (result == tie) == is_between(tie, self) }
  claim (result is none) == is_small_talk(self)

  tie_between(@first.guest, @second.guest)
}

// Who two speakers are to each other. A pair's old business comes before their being related.
pub type Bond = pair(Tie) | relatives | unrelated

pub fn Talk.bond(self) -> Bond {
  if @tie() is some(tie) { return :pair(tie) }
  if are_related(@first.guest, @second.guest) { :relatives } else { :unrelated }
}

// Whether a guest has had a conversation that wasn't a quarrel.
pub fn has_got_on(guest: Guest, talks: [Talk]) -> Bool {
  talks.any(talk => talk.has(guest) and talk.is_warm())
}

// How things stand between two guests who have unfinished business. They get two tries.
pub type Standing = unspoken | quarreled | broken | mended

pub fn standing(tie: Tie, talks: [Talk]) -> Standing {
  claim (result is :unspoken) == not talks.any(talk => is_between(tie, talk))
  claim (result is :mended) == talks.any(talk => is_between(tie, talk) and not is_quarrel(talk))
  claim (result is :unspoken | :quarreled) == has_a_try_left(tie, talks)

  theirs = talks.filter(talk => talk.tie() == tie)
  if theirs.any(talk => talk.is_warm()) { return :mended }
  match theirs.size {
    0 => :unspoken
    1 => :quarreled
    else => :broken
  }
}

pub fn Standing.is_open(self) -> Bool { self is :unspoken | :quarreled }

pub fn mended_count(talks: [Talk]) -> Int { Tie.all.count(tie => standing(tie, talks) == :mended) }

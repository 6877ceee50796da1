// A DJ for the tests to hire. A `matched` blend picks its own moment and speeds, and a move that
// ends in `_at` is told them. What begins with `start_` only asks for the move, and plays none of
// it.
import ./guests { Guest }
import ./mixer { Length, slowest, fastest }
import ./night { Night }
import ./records { Record }
import ./talk { Speaker, Talk }

pub fn run(edit night: Night, beats: Int) {
  for _ in 0..beats { night.advance() }
}

// Lets the playing record fill the floor, and then starts a blend with the speeds as close as the
// turntables allow.
pub fn start_matched_blend(edit night: Night, record: Record, length: Length) {
  run(edit night, 24)
  night.apply(:cue(record))
  night.apply(:set_playing_tempo(night.mixer.playing.tempo.clamp(slowest(record), fastest(record))))
  night.apply(:set_cued_tempo(night.mixer.playing.tempo))
  night.apply(:start_blend(length))
}

pub fn play_matched_blend(edit night: Night, record: Record, length: Length) {
  start_matched_blend(edit night, record, length)
  finish_blend(edit night)
}

pub fn finish_blend(edit night: Night) {
  while night.mixer.blend is not none { night.advance() }
}

pub fn night_of(set: [(Record, Length)]) -> Night {
  var night = Night()
  for (record, length) in set { play_matched_blend(edit night, record, length) }
  night
}

// The first beat of a time such as 8:05.
pub fn beat_at(hour: Int, minute: Int) -> Int { ((hour - 8) * 60 + minute) * 4 }

pub fn run_until(edit night: Night, beat: Int) {
  expect night.beat() <= beat
  run(edit night, beat - night.beat())
}

pub fn start_cut_at(edit night: Night, beat: Int, record: Record) {
  run_until(edit night, beat)
  night.apply(:cue(record))
  night.apply(:start_blend(:cut))
}

// Both turntables are set to `bpm`.
pub fn start_blend_at(edit night: Night, beat: Int, record: Record, bpm: Int, length: Length) {
  run_until(edit night, beat)
  night.apply(:cue(record))
  night.apply(:set_playing_tempo(bpm * 10))
  night.apply(:set_cued_tempo(bpm * 10))
  night.apply(:start_blend(length))
}

// The two guests of each conversation so far, and the beat on which it began.
pub fn who_talked(night: Night) -> List<(Guest, Guest, Int)> {
  night.talks.map(talk => (talk.first.guest, talk.second.guest, talk.start))
}

// A conversation that's made up, for a test that needs no night around it.
pub fn chat(one: Guest, record: Record, other: Guest, other_record: Record, start: Int) -> Talk {
  first = Speaker { guest: one, record }
  Talk { first, second: Speaker { guest: other, record: other_record }, start, window: 0 }
}

// This set settles everybody's business.
pub const perfect_set: List<(Record, Length)> = [
  (:telephone, :two_phrases),
  (:foxes, :two_phrases),
  (:mirrorball, :cut),
  (:cherry, :three_phrases),
  (:umbrella, :two_phrases),
  (:whistle, :cut),
  (:ferry, :two_phrases),
]

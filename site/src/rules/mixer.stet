// The two turntables. Time moves here one beat of the playing record at a time.
import ./records { Record, bar_beats }
import ./terms { beats_blended, can_be_heard, is_cutting }

// A tempo is in tenths of a beat a minute. A turntable can run up to 10% slow or fast.
pub fn slowest(record: Record) -> Int { record.bpm * 9 }
pub fn fastest(record: Record) -> Int { record.bpm * 11 }

pub type Deck { pub readonly record: Record, pub readonly tempo: Int }
  claim slowest(@record) <= @tempo <= fastest(@record)
  claim (@tempo - 10 * @record.bpm).abs() <= @record.bpm

pub fn Deck.new(record: Record) -> Deck { Deck { record, tempo: record.bpm * 10 } }

// The speed control stops at the ends of its travel.
fn Deck.set_tempo(edit self, tempo: Int) {
  @tempo = tempo.clamp(slowest(@record), fastest(@record))
}

// `beats` is how long both records play together.
pub table Length | beats: Int | label: Str {
  cut            | 0          | "Quick cut"
  two_phrases    | 32         | "2 phrases"
  three_phrases  | 48         | "3 phrases"
  four_phrases   | 64         | "4 phrases"
}

// `elapsed` is negative while the blend waits for the next bar. `drift` is how far the new record
// is ahead of the old one as this beat begins, and `slip` is how much that changes during the beat.
// Both are in thousandths of a beat.
pub data Blend { length: Length, elapsed: Int, drift: Int = 0, slip: Int = 0 }

pub type Mixer {
  pub readonly playing: Deck,
  // How many beats of the playing record have gone by.
  pub readonly played: Int = 0,
  pub readonly cued: Deck? = none,
  pub readonly blend: Blend? = none,
}
  claim @played >= 0
  claim if @cued is some(deck) { deck.record != @playing.record }
  claim if @blend is some(blend) {
    @cued is not none and -bar_beats <= blend.elapsed < blend.length.beats
  }
  // A blend's bars are in line with the playing record's.
  claim if @blend is some(blend) { (@played - blend.elapsed) % bar_beats == 0 }
  // Nothing drifts until the new record has started.
  claim if @blend is some(blend) and blend.elapsed < 0 { blend.drift == 0 and blend.slip == 0 }

pub fn Mixer.new(record: Record) -> Mixer { Mixer { playing: Deck(record) } }

// Whether two records are coming out of the speakers at once.
pub fn Mixer.is_blending(self) -> Bool { @blend is some(blend) and blend.elapsed >= 0 }

// The record that's being blended in, once it has started.
pub fn Mixer.incoming(self) -> Record? {
  if @is_blending() { @cued?.record } else { none }
}

pub fn Mixer.drift(self) -> Int { @blend?.drift else 0 }

pub const full_level = 4

// How far up a record's fader is. A fader takes a bar to open or to close.
pub fn Mixer.level(self, record: Record) -> Int {
  claim 0 <= result <= full_level
  claim (result > 0) == can_be_heard(record, self)

  // A cut never makes two records audible together. The one that's playing is at full volume.
  claim if @blend is none or is_cutting(self) {
    result == if record == @playing.record { 4 } else { 0 }
  }

  if @blend is some(blend) and blend.elapsed >= 0 {
    if record == @playing.record { return min(blend.length.beats - blend.elapsed, full_level) }
    if @cued?.record == record { return min(blend.elapsed + 1, full_level) }
  }

  if record == @playing.record { full_level } else { 0 }
}

pub fn Mixer.is_audible(self, record: Record) -> Bool {
  claim result == can_be_heard(record, self)

  @level(record) > 0
}

pub type Move = cue(Record) | set_playing_tempo(Int) | set_cued_tempo(Int) | start_blend(Length)

// Makes one of the DJ's moves. One that makes no sense just now is ignored.
pub fn Mixer.apply(edit self, move: Move) {
  // A blend is of the length that the DJ asked for, and can't be changed once it's asked for.
  claim if @blend is some(now) {
    if (old self).blend is some(was) { now == was } else { move == :start_blend(now.length) }
  }

  // What the room can hear changes only on a beat.
  claim @played == old @played
  claim @playing.record == old @playing.record and @incoming() == old @incoming()
  claim every record: Record { can_be_heard(record, self) == can_be_heard(record, old self) }
  claim max(beats_blended(self), -1) == max(beats_blended(old self), -1)

  match move {
    :cue(record) => {
      is_on_a_deck = record == @playing.record or @cued?.record == record
      if @blend is none and not is_on_a_deck { @cued = Deck(record) }
    }
    :set_playing_tempo(tempo) => @playing.set_tempo(tempo)
    :set_cued_tempo(tempo) => if edit @cued is some(deck) { deck.set_tempo(tempo) }
    :start_blend(length) => if @blend is none and @cued is not none {
      @blend = Blend { length, elapsed: @played % bar_beats - bar_beats }
    }
  }
}

pub fn Mixer.advance(edit self) {
  // A blend moves on one beat, between the same two records, until the new one is left alone.
  claim if (old self).blend is some(was) {
    if was.elapsed + 1 < was.length.beats {
      @blend is some(now)
        and now.length == was.length
        and now.elapsed == was.elapsed + 1
        and @playing == old @playing
        and @cued == old @cued
    } else {
      @blend is none and @cued is none and old @cued == @playing
    }
  } else {
    @blend is none and @playing == old @playing and @cued == old @cued
  }

  // A cut waits for the bar to end, and then the new record plays from its top, at its own speed.
  claim if is_cutting(old self) {
    if (old @played + 1) % 4 == 0 {
      old @cued == @playing and @played == 0 and @blend is none
    } else {
      @playing == old @playing and @played == old @played + 1 and is_cutting(self)
    }
  }

  @played += 1
  blend = @blend else return
  next = @cued else return
  elapsed = blend.elapsed + 1
  if elapsed == blend.length.beats {
    self = Mixer { playing: next, played: elapsed }
    return
  }

  drift = blend.drift + blend.slip
  slip = if elapsed < 0 { 0 } else { slip_for(@playing.tempo, next.tempo, drift) }
  @blend = Blend { length: blend.length, elapsed, drift, slip }
}

// Speeds that are this close count as matched.
const match_margin = 2

pub fn are_matched(tempo: Int, other: Int) -> Bool { (tempo - other).abs() <= match_margin }

const strongest_nudge = 100

// Records at different speeds slide apart. Once their speeds match, the DJ's hand on the platter
// eases them back into step.
fn slip_for(tempo: Int, incoming_tempo: Int, drift: Int) -> Int {
  if are_matched(tempo, incoming_tempo) { return (-drift).clamp(-strongest_nudge, strongest_nudge) }
  (incoming_tempo - tempo) * 1000 / tempo
}

// The drift at each beat that's still to come in a blend, if nobody touches the speeds. It's for
// the blend that's under way, or else for one of this length.
pub fn Mixer.forecast(self, length: Length) -> List<Int> {
  claim if (@blend?.length else length) == :cut { result.is_empty() }

  var future = copy self, drifts = List<Int>()
  future.apply(:start_blend(length))
  while future.blend is not none {
    invariant if (@blend?.length else length) == :cut {
      drifts.is_empty() and (future.blend is none or is_cutting(future))
    }

    if future.is_blending() { drifts.push(future.drift()) }
    future.advance()
  }

  drifts
}

// What the DJ can expect of a blend, at the speeds that the turntables have now.
import ./guests { Guest }
import ./mixer { Length, Mixer, are_matched, fastest, slowest }
import ./records { Record }

// Nobody sits down while the drift stays within this.
pub const safe_drift = 200

claim every guest: Guest { guest.nerve.tolerance >= safe_drift }

pub type Advice =
  | nothing_cued
  | just_a_cut
  | matched
  | close_enough
  // The speeds match, but the beats have drifted too far, and are still easing back.
  | out_of_step
  // No setting of the two turntables would match these records.
  | out_of_reach
  // `in_beats` is how much more of the blend goes by before the drift is unsafe. If `needs_both`,
  // the next record's turntable can't make up the difference by itself.
  | clash(in_beats: Int, is_slow: Bool, needs_both: Bool)

pub fn Advice.is_warning(self) -> Bool {
  self is not :nothing_cued | :just_a_cut | :matched | :close_enough
}

spec fn can_run_at(record: Record, tempo: Int) -> Bool {
  (tempo - 10 * record.bpm).abs() <= record.bpm
}

// Speeds within a fifth of a beat a minute count as matched.
spec fn can_match(record: Record, tempo: Int) -> Bool {
  any near in tempo - 2..=tempo + 2 { can_run_at(record, near) }
}

pub fn advise(mixer: Mixer, chosen: Length) -> Advice {
  // The DJ is warned whenever the chart leaves the green, and only then.
  claim if mixer.cued is not none {
    result.is_warning() == mixer.forecast(chosen).any(drift => drift.abs() > 200)
  }

  // A cut works at any speed.
  claim if mixer.cued is not none {
    (result == :just_a_cut) == ((mixer.blend?.length else chosen) == :cut)
  }

  // The DJ is never told to give up on records that can be matched, or to turn a control the wrong
  // way.
  claim if mixer.cued is some(deck) {
    match result {
      :out_of_reach => every tempo: Int {
        not (can_run_at(mixer.playing.record, tempo) and can_match(deck.record, tempo))
      }
      :clash(_, too_slow, _) => too_slow == (deck.tempo < mixer.playing.tempo)
        and 9 * max(deck.record.bpm, mixer.playing.record.bpm)
          <= 11 * min(deck.record.bpm, mixer.playing.record.bpm)
      else => true
    }
  }

  // The DJ is sent to the playing record only if the next one can't be matched to it, and is sent
  // to the next one alone only if it has a speed that will do.
  claim if mixer.cued is some(deck) and result is :clash(_, _, both) {
    if both {
      not can_match(deck.record, mixer.playing.tempo)
    } else {
      can_match(deck.record, mixer.playing.tempo)
        or closest_match(mixer).forecast(chosen).all(drift => drift.abs() <= 200)
    }
  }

  next = mixer.cued else return :nothing_cued
  playing = mixer.playing
  if (mixer.blend?.length else chosen) == :cut { return :just_a_cut }

  clash = first_clash(mixer, chosen)
  if are_matched(playing.tempo, next.tempo) {
    return if clash is none { :matched } else { :out_of_step }
  }

  in_beats = clash else return :close_enough

  if slowest(playing.record) > fastest(next.record)
      or slowest(next.record) > fastest(playing.record) {
    return :out_of_reach
  }

  :clash(in_beats, next.tempo < playing.tempo, needs_both(mixer, chosen))
}

// How many more beats of the blend go by before its drift is unsafe.
fn first_clash(mixer: Mixer, chosen: Length) -> Int? {
  mixer.forecast(chosen).find_where(drift => drift.abs() > safe_drift)
}

// Whether there's still a clash once the next record is as near to the playing speed as it goes.
fn needs_both(mixer: Mixer, chosen: Length) -> Bool {
  closest = closest_match(mixer)
  next = closest.cued else panic("a clash has two records")
  not are_matched(mixer.playing.tempo, next.tempo) and first_clash(closest, chosen) is not none
}

fn closest_match(take mixer: Mixer) -> Mixer {
  mixer.apply(:set_cued_tempo(mixer.playing.tempo))
  mixer
}

// What the DJ can expect of a blend, at the speeds that the turntables have now.
import ./guests { Guest }
import ./mixer { Length, Mixer, are_matched, fastest, slowest }

// Nobody sits down while the drift stays within this.
pub const safe_drift = 200

claim every guest: Guest { guest.nerve.tolerance >= safe_drift }

pub type Advice =
  | nothing_cued
  | just_a_cut
  | matched
  | close_enough
  // No setting of the two turntables would match these records.
  | out_of_reach
  // `in_beats` is how much more of the blend goes by before the drift is unsafe. If `needs_both`,
  // the next record's turntable can't make up the difference by itself.
  | clash(in_beats: Int, is_slow: Bool, needs_both: Bool)

pub fn advise(mixer: Mixer, chosen: Length) -> Advice {
  next = mixer.cued else return :nothing_cued
  playing = mixer.playing
  length = mixer.blend?.length else chosen
  if length == :cut { return :just_a_cut }
  if are_matched(playing.tempo, next.tempo) { return :matched }
  in_beats =
    mixer.forecast(length).find_where(drift => drift.abs() > safe_drift) else return :close_enough

  if slowest(playing.record) > fastest(next.record)
      or slowest(next.record) > fastest(playing.record) {
    return :out_of_reach
  }

  needs_both = not (slowest(next.record) <= playing.tempo <= fastest(next.record))
  :clash(in_beats, next.tempo < playing.tempo, needs_both)
}

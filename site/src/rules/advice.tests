import ./dj { run }
import ./night { Night }

fn disco_into(record: Record, tempo: Int) -> Night {
  var night = Night()
  run(edit night, 24)
  night.apply(:cue(record))
  night.apply(:set_cued_tempo(tempo))
  night
}

test "a longer blend needs a closer match" {
  // Half a beat a minute loses 4 thousandths on each beat, which passes 200 after 51 beats.
  mixer = disco_into(:telephone, 1175).mixer
  expect advise(mixer, :three_phrases) == :close_enough
  expect advise(mixer, :four_phrases) == :clash(51, true, false)
}

test "during a blend, the advice is about that blend and not the length that's chosen" {
  var night = disco_into(:telephone, 1175)
  night.apply(:start_blend(:four_phrases))
  run(edit night, 4 + 11)
  expect advise(night.mixer, :cut) == :clash(40, true, false)
}

test "speeds match if they're within a fifth of a beat a minute" {
  matches = [1177, 1178, 1182, 1183].map(tempo => {
    advise(disco_into(:telephone, tempo).mixer, :two_phrases) == :matched
  })

  expect matches == [false, true, true, false]
}

test "some records need both turntables moved, and some can't be reached" {
  expect advise(disco_into(:pineapple, 1100).mixer, :two_phrases) == :clash(3, true, true)
  expect advise(disco_into(:ferry, 1012).mixer, :two_phrases) == :out_of_reach
  expect advise(disco_into(:ferry, 1012).mixer, :cut) == :just_a_cut
  expect advise(disco_into(:telephone, 1140).mixer, :cut) == :just_a_cut
}

test "a blend that's called safe never drifts far enough to lose a dancer" {
  tempo = each(1170..1191)
  length = each(Length.two_phrases, Length.four_phrases)
  var night = disco_into(:telephone, tempo)
  if advise(night.mixer, length) is :clash(_, _, _) { return }
  night.apply(:start_blend(length))
  while night.mixer.blend is not none {
    expect night.mixer.drift().abs() <= 200
    night.advance()
  }
}

type Gap = Int where -10 <= it <= 10

test "no dancer sits down during their tune unless the DJ was warned" (
  record: Record,
  length: Length,
  wait: u8,
  gap: Gap,
) {
  // The record comes in at its own speed, and at some point the DJ has a go at matching it.
  var night = disco_into(record, record.bpm * 10)
  night.apply(:start_blend(length))
  run(edit night, wait % (4 + length.beats))
  night.apply(:set_playing_tempo(record.bpm * 10))
  night.apply(:set_cued_tempo(night.mixer.playing.tempo + gap))
  if advise(night.mixer, length).is_warning() { return }

  while night.mixer.blend is not none {
    dancers = night.dancers()
    night.advance()
    expect dancers.all(guest => night.stance(guest) is not :listening(_, _))
  }
}

// Whether some setting of the next record's turntable is a match, or is close enough.
fn is_one_turntable_enough(mixer: Mixer, length: Length, record: Record) -> Bool {
  for tempo in record.bpm * 9..=record.bpm * 11 {
    var tried = copy mixer
    tried.apply(:set_cued_tempo(tempo))
    if advise(tried, length) is :matched | :out_of_step | :close_enough { return true }
  }

  false
}

test "the DJ is sent to both turntables just when no setting of the next one will do" (
  record: Record,
  is_slow: Bool,
  gap: Gap,
  length: Length,
  beats_in: u8?,
) {
  // The playing record is near one end of the next one's reach.
  tempo = record.bpm * (if is_slow { 11 } else { 9 }) + gap
  playing = Record.all.first_where(
    other => other != record and other.bpm * 9 <= tempo <= other.bpm * 11
  ) else return
  var mixer = Mixer(playing)
  mixer.apply(:set_playing_tempo(tempo))
  mixer.apply(:cue(record))
  if beats_in is some(beats) {
    mixer.apply(:start_blend(length))
    for _ in 0..beats % 8 { mixer.advance() }
  }

  :clash(_, _, needs_both) = advise(mixer, length) else return
  expect needs_both == not is_one_turntable_enough(mixer, length, record)
}

fn disco_into(record: Record, tempo: Int) -> Mixer {
  var mixer = Mixer(:mirrorball)
  mixer.apply(:cue(record))
  mixer.apply(:set_cued_tempo(tempo))
  mixer
}

fn Mixer.run(edit self, beats: Int) {
  for _ in 0..beats { @advance() }
}

test "a record that's only cued can't be heard" {
  var mixer = disco_into(:telephone, 1180)
  mixer.run(40)
  expect Record.all.filter(record => mixer.is_audible(record)) == [Record.mirrorball]
}

test "a blend waits for the bar, crosses the faders and hands over" {
  var mixer = disco_into(:telephone, 1180), levels = List<(Int, Int)>()
  mixer.run(2)
  mixer.apply(:start_blend(:two_phrases))
  for _ in 0..35 {
    levels.push((mixer.level(:mirrorball), mixer.level(:telephone)))
    mixer.advance()
  }

  expect levels[..5] == [(4, 0), (4, 0), (4, 1), (4, 2), (4, 3)]
  expect levels[5..31].all(both => both == (4, 4))
  expect levels[31..] == [(3, 4), (2, 4), (1, 4), (0, 4)]
  expect mixer.playing.record == :telephone and mixer.playing.tempo == 1180
  expect mixer.cued is none and mixer.played == 33
}

test "a turntable goes no more than 10% off its record's speed" {
  expect disco_into(:ferry, 1180).cued?.tempo == 1012
  expect disco_into(:ferry, 0).cued?.tempo == 828
}

test "a blend can't be restarted, and its record can't be swapped" {
  var mixer = disco_into(:telephone, 1180)
  mixer.apply(:start_blend(:two_phrases))
  mixer.run(9)
  before = copy mixer
  mixer.apply(:start_blend(:cut))
  mixer.apply(:cue(:foxes))
  expect mixer == before
}

test "choosing the cued record again keeps its speed" {
  var mixer = disco_into(:telephone, 1180)
  mixer.apply(:cue(:telephone))
  expect mixer.cued?.tempo == 1180
}

test "a record that's 5% slow loses a twentieth of a beat on each beat" {
  expect disco_into(:telephone, 1121).forecast(:two_phrases)[..4] == [0, -50, -100, -150]
}

test "matching the speeds in the middle of a blend brings the beats back together" {
  var mixer = disco_into(:telephone, 1121)
  mixer.apply(:start_blend(:two_phrases))
  mixer.run(4 + 4)
  mixer.apply(:set_cued_tempo(1178))
  expect mixer.forecast(:two_phrases)[..6] == [-200, -250, -150, -50, 0, 0]
}

test "the forecast has one drift for each beat of the blend" (length: Length) {
  expect disco_into(:foxes, 1100).forecast(length).size == length.beats
  expect Mixer(:foxes).forecast(length).is_empty()
}

import ./instruments { Instrument }

const test_rate = 8000.0

// One channel of the next blocks, each of which lasts 10 ms. The left is 0, and the right is 1.
fn Synth.listen(edit self, blocks: Int, channel: Int = 0) -> List<F64> {
  var heard = List<F64>(), block = List.filled(160, F32(0.0))
  for _ in 0..blocks {
    @fill(edit block)
    for index in 0..80 { heard.push(F64(block[2 * index + channel])) }
  }

  heard
}

fn loudest(samples: [F64]) -> F64 { samples.map(sample => sample.abs()).max() else 0.0 }

fn note(instrument: Instrument, pitch: Int = 69, length: F64 = 0.2) -> Note {
  Note { instrument, pitch, start: 0.0, length }
}

test "every instrument sounds, and then dies away" {
  var synth = Synth(test_rate)
  synth.queue_beat([note(each(Instrument.all))], 0.5)
  expect loudest(synth.listen(9)) == 0.0
  expect loudest(synth.listen(20)) > 0.02
  _ = synth.listen(150)
  expect loudest(synth.listen(10)) < 0.001 and synth.voices.is_empty()
}

test "the A above middle C has 440 cycles a second, and each octave doubles that" {
  (pitch, hertz) = each((57, 220), (69, 440), (81, 880))
  var synth = Synth(test_rate)
  synth.queue_beat([note(:whistle, pitch: pitch, length: 2.0)], 2.0)
  _ = synth.listen(50)
  heard = synth.listen(100)
  var cycles = 0
  for index in 1..heard.size {
    if heard[index - 1] < 0.0 and heard[index] >= 0.0 { cycles += 1 }
  }

  expect hertz - 2 <= cycles <= hertz + 2
}

test "a beat starts exactly when the last one ends, though it's sent early or late" {
  blocks_between = each(44, 50, 57)
  var synth = Synth(test_rate)
  synth.queue_beat([], 0.5)
  var heard = synth.listen(blocks_between)
  synth.queue_beat([note(:kick)], 0.5)
  heard += synth.listen(30)

  // That's the lead of 90 ms and then half a second.
  expect heard.find_where(sample => sample != 0.0) == 720 + 4000
}

test "a note starts at its own place in the beat" {
  var synth = Synth(test_rate)
  synth.queue_beat([Note { ..note(:kick), start: 0.25 }], 0.5)
  expect synth.listen(50).find_where(sample => sample != 0.0) == 720 + 2000
}

test "the timing starts afresh after a hush, a gap, or a beat that's sent far too early" {
  (blocks_between, is_hushed) = each((44, true), (70, false), (10, false))
  var synth = Synth(test_rate)
  synth.queue_beat([], 0.5)
  _ = synth.listen(blocks_between)
  if is_hushed { synth.hush() }
  synth.queue_beat([note(:kick)], 0.5)
  expect synth.listen(30).find_where(sample => sample != 0.0) == 720
}

// The kick drum has no echo, which would reach both sides.
fn kick_levels(gain: F64, pan: F64) -> List<F64> {
  [0, 1].map(channel => {
    var synth = Synth(test_rate)
    synth.queue_beat([Note { ..note(:kick), gain, pan }], 0.5)
    loudest(synth.listen(30, channel: channel))
  })
}

test "a note is as loud as it's mixed, and comes from the side that it's mixed to" {
  [left, right] = kick_levels(0.2, 0.0) else panic("there are two channels")
  expect left > 0.05 and right == left
  expect kick_levels(0.2, -1.0) == [left, 0.0] and kick_levels(0.2, 1.0) == [0.0, right]
  expect 0.49 < kick_levels(0.1, 0.0)[0] / left < 0.51
}

test "hushing stops a long note, and drops those that are still to come" {
  var synth = Synth(test_rate)
  synth.queue_beat([note(:organ, length: 9.0), Note { ..note(:kick), start: 2.5 }], 3.0)
  expect loudest(synth.listen(30)) > 0.02
  synth.hush()
  _ = synth.listen(150)
  expect loudest(synth.listen(200)) < 0.001
}

test "a beat that cuts in comes on time and whole, and has nothing of the one before in it" {
  blocks_between = each(44, 50, 58)
  [after_organ, after_silence] = [[note(:organ, length: 9.0)][..], []].map(before => {
    var synth = Synth(test_rate)
    synth.queue_beat(before, 0.5)
    var heard = synth.listen(blocks_between)
    synth.queue_beat([note(:piano)], 0.5, cuts_in: true)
    heard + synth.listen(100 - blocks_between)
  }) else panic("there are two")

  bar_line = 720 + 4000
  expect loudest(after_organ[bar_line - 80..bar_line]) > 0.02
  expect after_silence.find_where(sample => sample != 0.0) == bar_line
  expect after_organ[bar_line..] == after_silence[bar_line..]
}

test "a hush just before a cut stops the old notes too" {
  var synth = Synth(test_rate)
  synth.queue_beat([Note { ..note(:kick), start: 0.4 }], 0.5)
  _ = synth.listen(44)
  synth.queue_beat([note(:kick)], 0.5, cuts_in: true)
  synth.hush()
  expect loudest(synth.listen(50)) == 0.0
}

test "a pile of notes never overloads the speakers" {
  var synth = Synth(test_rate)
  synth.queue_beat(List.filled(40, note(:brass)), 0.5)
  expect 0.9 < loudest(synth.listen(30)) <= 1.0
}

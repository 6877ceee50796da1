import ./instruments { Instrument }

const test_rate = 8000.0

// The left channel of the next blocks, each of which lasts 10 ms.
fn Synth.listen(edit self, blocks: Int) -> List<F64> {
  var heard = List<F64>(), block = List.filled(160, F32(0.0))
  for _ in 0..blocks {
    @fill(edit block)
    for index in 0..80 { heard.push(F64(block[2 * index])) }
  }

  heard
}

fn loudest(samples: [F64]) -> F64 { samples.map(sample => sample.abs()).max() else 0.0 }

fn note(instrument: Instrument, pitch: Int = 69, length: F64 = 0.2) -> Note {
  Note { instrument, pitch, start: 0.0, length }
}

test "every instrument sounds, and then dies away" {
  var synth = Synth(test_rate)
  synth.queue_beat([note(each(Instrument.all))], 0.5)
  expect loudest(synth.listen(9)) == 0.0
  expect loudest(synth.listen(20)) > 0.02
  _ = synth.listen(150)
  expect loudest(synth.listen(10)) < 0.001 and synth.voices.is_empty()
}

test "the A above middle C has 440 cycles a second" {
  var synth = Synth(test_rate)
  synth.queue_beat([note(:whistle, length: 2.0)], 2.0)
  _ = synth.listen(50)
  heard = synth.listen(100)
  var cycles = 0
  for index in 1..heard.size {
    if heard[index - 1] < 0.0 and heard[index] >= 0.0 { cycles += 1 }
  }

  expect 438 <= cycles <= 442
}

test "a beat starts exactly when the last one ends, though it's sent early or late" {
  blocks_between = each(44, 50, 57)
  var synth = Synth(test_rate)
  synth.queue_beat([], 0.5)
  var heard = synth.listen(blocks_between)
  synth.queue_beat([note(:kick)], 0.5)
  heard += synth.listen(30)

  // That's the lead of 90 ms and then half a second.
  expect heard.find_where(sample => sample != 0.0) == 720 + 4000
}

test "hushing stops a long note, and drops those that are still to come" {
  var synth = Synth(test_rate)
  synth.queue_beat([note(:organ, length: 9.0), Note { ..note(:kick), start: 2.5 }], 3.0)
  expect loudest(synth.listen(30)) > 0.02
  synth.hush()
  _ = synth.listen(150)
  expect loudest(synth.listen(200)) < 0.001
}

test "a pile of notes never overloads the speakers" {
  var synth = Synth(test_rate)
  synth.queue_beat(List.filled(40, note(:brass)), 0.5)
  expect 0.9 < loudest(synth.listen(30)) <= 1.0
}

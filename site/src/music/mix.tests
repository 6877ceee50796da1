import ../rules/mixer { Length, fastest, slowest }
import ./instruments { Instrument }

// The disco record at 120, with a house record cued. Each has a kick drum on every beat.
fn cued_at(tempo: Int) -> Mixer {
  var mixer = Mixer(:mirrorball)
  mixer.apply(:set_playing_tempo(1200))
  mixer.apply(:cue(:sunrise))
  mixer.apply(:set_cued_tempo(tempo))
  mixer
}

// The milliseconds at which each record's kick drum is heard, from the start of a blend.
fn kicks(tempo: Int, beats: Int) -> (List<Int>, List<Int>) {
  var mixer = cued_at(tempo), left = List<Int>(), right = List<Int>()
  mixer.apply(:start_blend(:two_phrases))
  for _ in 0..4 { mixer.advance() }
  for beat in 0..beats {
    for note in room_notes(mixer).filter(note => note.instrument == :kick) {
      at = beat * 500 + (note.start * 1000.0).round().to_int_clamped(0, 500)
      if note.pan < 0.0 { left.push(at) } else { right.push(at) }
    }

    mixer.advance()
  }

  (left, right)
}

test "matched records kick together" {
  expect kicks(1200, 4) == ([0, 500, 1000, 1500], [0, 500, 1000, 1500])
}

test "a record that's too fast or too slow is heard at its own speed" {
  expect kicks(1320, 4).1 == [0, 455, 909, 1364, 1818]
  expect kicks(1140, 4).1 == [0, 526, 1053, 1579]
}

test "a cued record is in the headphones, and not in the room" {
  var alone = Mixer(:mirrorball)
  alone.apply(:set_playing_tempo(1200))
  expect room_notes(cued_at(1200)) == room_notes(alone)
  expect headphone_notes(cued_at(1200)).any(note => note.instrument == :piano)
  expect not room_notes(cued_at(1200)).any(note => note.instrument == :piano)
}

test "the records that are mixed are just those that the rules call audible" {
  var mixer = cued_at(each(1116, 1200, 1364))
  mixer.apply(:start_blend(each(Length.all)))
  for _ in 0..72 {
    mixed = room_channels(mixer).filter(channel => channel.gain > 0.0)
    expect mixed.map(channel => channel.record)
      == Record.all.filter(record => mixer.is_audible(record))
    expect mixed.count(channel => channel.is_leading) == 1
    expect room_notes(mixer).all(note => 0.0 <= note.start < 0.5 and note.length > 0.0)
    mixer.advance()
  }
}

fn pitches_of(record: Record, part: Part, beats: Int) -> List<Int> {
  hits_between(record, 0, beats * 1000).filter(hit => hit.part == part).map(hit => hit.pitch)
}

test "a record left on by itself plays every note of its own song, in time" {
  record = each(Record.all)
  var mixer = Mixer(record), heard = List<(Instrument, Int, Int)>()
  for beat in 0..40 {
    for note in room_notes(mixer) {
      into_beat = (note.start * F64(record.bpm) / 0.06).round().to_int_clamped(0, 1000)
      heard.push((note.instrument, note.pitch, beat * 1000 + into_beat))
    }

    mixer.advance()
  }

  expect heard == hits_between(record, 0, 40_000).map(hit => (hit.instrument, hit.pitch, hit.at))
}

test "a record comes in from its beginning, and goes on without a skip once the blend is over" {
  // The new record's tune is sung, and the disco record has no voice.
  length = each(Length.all)
  var mixer = Mixer(:mirrorball), tune = List<Int>()
  mixer.apply(:cue(:foxes))
  mixer.apply(:set_cued_tempo(1180))
  mixer.apply(:start_blend(length))
  for _ in 0..4 + length.beats + 12 {
    tune += room_notes(mixer).filter(note => note.instrument == :voice).map(note => note.pitch)
    mixer.advance()
  }

  expect tune == pitches_of(:foxes, :lead, length.beats + 12)
}

// The notes of a record that's left on by itself.
pub fn alone(record: Record, tempo: Int, beats: Int) -> List<List<Note>> {
  var mixer = Mixer(record), heard = List<List<Note>>()
  mixer.apply(:set_playing_tempo(tempo))
  for _ in 0..beats {
    heard.push(room_notes(mixer))
    mixer.advance()
  }

  heard
}

test "any cut is the rest of one record's bar, and then the other from its top" {
  (from, to) = (each(Record.all), each(Record.all))
  if from == to { return }
  (tempo, next_tempo) = each((slowest(from), fastest(to)), (fastest(from), slowest(to)))
  expected = alone(from, tempo, 4) + alone(to, next_tempo, 8)
  for asked_on in 0..4 {
    var mixer = Mixer(from)
    mixer.apply(:set_playing_tempo(tempo))
    mixer.apply(:cue(to))
    mixer.apply(:set_cued_tempo(next_tempo))
    for beat, notes in expected {
      if beat == asked_on { mixer.apply(:start_blend(:cut)) }
      expect room_notes(mixer) == notes
      mixer.advance()
    }
  }
}

test "one record fades out as the other fades in, and only one bass line plays at a time" {
  var mixer = cued_at(1200), percents = List<List<Int>>()
  mixer.apply(:start_blend(:two_phrases))
  for beat in 0..37 {
    notes = room_notes(mixer)
    if beat >= 3 {
      kicks_now = notes.filter(note => note.instrument == :kick)
      percents.push(kicks_now.map(note => (note.gain * 100.0).round().to_int_clamped(0, 200)))
    }

    basses = notes.filter(note => note.instrument is :round_bass | :synth_bass)
    expect not basses.is_empty() and basses.all(note => note.pan == basses[0].pan)
    mixer.advance()
  }

  // The faders move by quarters, and the drums of the record that isn't leading are at 60%.
  expect percents[..4] == [[100], [100, 15], [100, 30], [100, 45]]
  expect percents[4..17].all(both => both == [100, 60])
  expect percents[17..30].all(both => both == [60, 100])
  expect percents[30..] == [[45, 100], [30, 100], [15, 100], [100]]
}

test "the headphones have the cued record at its own speed, lined up again at each phrase" {
  var mixer = cued_at(1320), heard = List<Int>()
  for beat in 0..18 {
    for note in headphone_notes(mixer).filter(note => note.instrument == :kick and note.pan > 0.0) {
      heard.push(beat * 500 + (note.start * 1000.0).round().to_int_clamped(0, 500))
    }

    mixer.advance()
  }

  expect heard[..4] == [0, 455, 909, 1364] and heard[17..] == [7727, 8000, 8455, 8909]
}

test "with nothing to try, the headphones have the room in them" {
  var mixer = cued_at(1200)
  mixer.apply(:start_blend(:two_phrases))
  for _ in 0..4 { mixer.advance() }
  expect headphone_notes(mixer) == room_notes(mixer)
  expect headphone_notes(Mixer(:foxes)) == room_notes(Mixer(:foxes))
}

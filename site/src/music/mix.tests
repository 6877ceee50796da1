import ../rules/mixer { Length }

// The disco record at 120, with a house record cued. Each has a kick drum on every beat.
fn cued_at(tempo: Int) -> Mixer {
  var mixer = Mixer(:mirrorball)
  mixer.apply(:set_playing_tempo(1200))
  mixer.apply(:cue(:sunrise))
  mixer.apply(:set_cued_tempo(tempo))
  mixer
}

// The milliseconds at which each record's kick drum is heard, from the start of a blend.
fn kicks(tempo: Int, beats: Int) -> (List<Int>, List<Int>) {
  var mixer = cued_at(tempo), left = List<Int>(), right = List<Int>()
  mixer.apply(:start_blend(:two_phrases))
  for _ in 0..4 { mixer.advance() }
  for beat in 0..beats {
    for note in room_notes(mixer).filter(note => note.instrument == :kick) {
      at = beat * 500 + (note.start * 1000.0).round().to_int_clamped(0, 500)
      if note.pan < 0.0 { left.push(at) } else { right.push(at) }
    }

    mixer.advance()
  }

  (left, right)
}

test "matched records kick together" {
  expect kicks(1200, 4) == ([0, 500, 1000, 1500], [0, 500, 1000, 1500])
}

test "a record that's too fast or too slow is heard at its own speed" {
  expect kicks(1320, 4).1 == [0, 455, 909, 1364, 1818]
  expect kicks(1140, 4).1 == [0, 526, 1053, 1579]
}

test "a cued record is in the headphones, and not in the room" {
  var alone = Mixer(:mirrorball)
  alone.apply(:set_playing_tempo(1200))
  expect room_notes(cued_at(1200)) == room_notes(alone)
  expect headphone_notes(cued_at(1200)).any(note => note.instrument == :piano)
  expect not room_notes(cued_at(1200)).any(note => note.instrument == :piano)
}

test "the records that are mixed are just those that the rules call audible" {
  var mixer = cued_at(each(1116, 1200, 1364))
  mixer.apply(:start_blend(each(Length.all)))
  for _ in 0..72 {
    mixed = room_channels(mixer).filter(channel => channel.gain > 0.0)
    expect mixed.map(channel => channel.record)
      == Record.all.filter(record => mixer.is_audible(record))
    expect mixed.count(channel => channel.is_leading) == 1
    expect room_notes(mixer).all(note => 0.0 <= note.start < 0.5 and note.length > 0.0)
    mixer.advance()
  }
}

// The guest's stance on each beat of a two-phrase blend out of the disco record, and one beat more.
fn stances(guest: Guest, into: Record, tempo: Int) -> List<Stance> {
  var mixer = Mixer(:mirrorball), stance = Stance.idle, seen = List<Stance>()
  mixer.apply(:cue(into))
  mixer.apply(:set_cued_tempo(tempo))
  for beat in 1..=64 {
    if beat == 30 { mixer.apply(:start_blend(:two_phrases)) }
    mixer.advance()
    stance = respond(guest, stance, mixer)
    if beat >= 32 { seen.push(stance) }
  }

  seen
}

fn is_up(stance: Stance) -> Bool { stance is :dancing(_) }

test "the eager get up at once, and the shy take over a phrase" {
  expect stances(:mo, :telephone, 1180).find_where(is_up) == 2
  expect stances(:tom, :telephone, 1180).find_where(is_up) == 6
  expect stances(:walt, :cherry, 1180).find_where(is_up) == 20
}

test "a guest who knows neither record takes no notice" {
  expect stances(:odette, :telephone, 1180).all(stance => stance is :idle)
}

test "a dancer stays until their record has faded out" {
  expect stances(:geoff, :telephone, 1180)[30..]
    == [Stance.dancing(:mirrorball), Stance.dancing(:mirrorball), Stance.idle]
}

test "a dancer who knows both records stays up, and moves on to the new one" {
  expect stances(:bev, :cherry, 1180).all(stance => stance == :dancing(:cherry))
}

test "dancers sit down one after another as the beats come apart" {
  // The new record loses 50 thousandths of a beat on each beat.
  expect stances(:geoff, :telephone, 1121).find_where(stance => not is_up(stance)) == 6
  expect stances(:bev, :telephone, 1121).find_where(stance => not is_up(stance)) == 7
}

test "the shy sit down as soon as the drift leaves the green, and the eager hold out longest" {
  // The new record gains 5 thousandths of a beat on each beat, and 10 toward the end.
  var mixer = Mixer(:mirrorball), sat_at = Map<Guest, Int>()
  mixer.apply(:set_playing_tempo(1200))
  mixer.apply(:cue(:cherry))
  mixer.apply(:set_cued_tempo(1207))
  mixer.apply(:start_blend(:four_phrases))
  for _ in 0..4 { mixer.advance() }
  for beat in 0..63 {
    if beat == 50 { mixer.apply(:set_cued_tempo(1212)) }
    mixer.advance()
    for guest in [Guest.kit, Guest.geoff, Guest.bev] {
      if not is_up(respond(guest, :dancing(:mirrorball), mixer)) {
        _ = sat_at.get_or_insert(guest, mixer.drift())
      }
    }
  }

  expect sat_at.values() == [205, 265, 325]
}

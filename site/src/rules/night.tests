import ./dj { night_of, perfect_set, play_matched_blend, run, start_matched_blend }
import ./guests { Tie }
import ./mixer { Length, slowest }
import ./talk { standing }

fn summary(night: Night) -> List<Text> {
  night.talks.map(
    talk => "{talk.first.guest.called}, {talk.second.guest.called}: {talk.tone().name}"
  )
}

test "two people talk exactly a phrase after the second of them gets up" {
  // The blend starts on beat 28, and Mo is up two beats later.
  night = night_of([(:telephone, :two_phrases)])
  expect summary(night) == ["Mo, Geoff: laughter"]
  expect night.talks[0].start == 28 + 2 + 16
}

test "nobody talks in a quick cut" {
  expect night_of([(:telephone, :cut), (:foxes, :cut), (:mirrorball, :cut)]).talks.is_empty()
}

test "sharing the floor isn't enough without a blend" {
  var night = night_of([(:thunder, :cut)])
  run(edit night, 100)
  expect night.dancers().has(:mo) and night.dancers().has(:geoff)
  expect night.talks.is_empty()
}

test "someone shy needs a longer blend" {
  expect night_of([(:cherry, :two_phrases)]).talks.is_empty()
  night = night_of([(:cherry, :three_phrases)])
  expect standing(:pen_pals, night.talks) == :mended
  expect night.talks.last()?.start == 28 + 20 + 16
}

test "a clash starts the phrase over" {
  var night = Night()
  start_matched_blend(edit night, :telephone, :two_phrases)
  run(edit night, 4 + 12)
  expect night.shared_beats(:mo, :geoff) == 10
  night.apply(:set_cued_tempo(1026))
  run(edit night, 4)
  night.apply(:set_cued_tempo(1180))
  run(edit night, 10)
  expect night.dancers().has(:mo) and night.dancers().has(:geoff)
  run(edit night, 20)
  expect night.talks.is_empty()
}

test "a phrase that ends with the blend comes too late for a talk" {
  // After a clash Mo and Geoff are both up again for just the last 16 beats.
  var night = night_of([(:foxes, :cut)])
  start_matched_blend(edit night, :umbrella, :two_phrases)
  run(edit night, 4 + 4)
  night.apply(:set_cued_tempo(slowest(:umbrella)))
  run(edit night, 3)
  night.apply(:set_cued_tempo(night.mixer.playing.tempo))
  run(edit night, 24)
  expect night.shared_beats(:mo, :geoff) == 15
  expect night.dancers().has(:mo) and night.dancers().has(:geoff)
  run(edit night, 1)
  expect night.mixer.blend is none and standing(:parents, night.talks) == :unspoken
}

test "sore memories make a quarrel, and there's one more try" {
  var night = night_of([(:thunder, :cut), (:ferry, :two_phrases)])
  expect standing(:parents, night.talks) == :quarreled

  var kinder = copy night
  play_matched_blend(edit kinder, :umbrella, :cut)
  play_matched_blend(edit kinder, :foxes, :two_phrases)
  expect standing(:parents, kinder.talks) == :mended

  play_matched_blend(edit night, :thunder, :three_phrases)
  expect standing(:parents, night.talks) == :broken
  play_matched_blend(edit night, :umbrella, :cut)
  play_matched_blend(edit night, :foxes, :two_phrases)
  expect night.talks.count(talk => talk.tie() == :parents) == 2
}

test "two phrases together get people from different records making small talk" {
  // Juno is on the floor too, but is waiting for Kit.
  night = night_of([(:cherry, :three_phrases)])
  expect summary(night) == ["Geoff, Bev: laughter", "Juno, Kit: laughter"]
  expect night.talks[0].start == 28 + 32
}

test "two guests who have made small talk don't make it again" {
  // Geoff and Bev chat in the first blend, and have two phrases together in the last one too.
  var night = night_of([(:cherry, :three_phrases), (:umbrella, :cut)])
  play_matched_blend(edit night, :mirrorball, :cut)
  start_matched_blend(edit night, :cherry, :four_phrases)
  run(edit night, 4 + 40)
  expect night.shared_beats(:geoff, :bev) == 40 and night.talks_now().is_empty()
  expect summary(night).count(line => line == "Geoff, Bev: laughter") == 1
}

test "the hall has room for three conversations, and a fourth has to wait for a window" {
  // The blend starts on beat 56. Mo and Geoff are up already, and the other pairs by beat 62.
  var night = night_of([(:thunder, :cut)])
  start_matched_blend(edit night, :houseplant, :four_phrases)
  run(edit night, 4 + 24)
  expect night.talks_now().map(talk => (talk.first.guest, talk.start, talk.window))
    == [(Guest.mo, 72, 0), (Guest.bev, 78, 1), (Guest.juno, 79, 2)]

  run(edit night, 23)
  expect night.shared_beats(:dez, :ray) >= 32 and not night.begin_talk(:dez, :ray)
  run(edit night, 1)
  expect night.begin_talk(:dez, :ray) and night.talks.last()?.window == 0
}

test "everybody's business can be settled in half the night" {
  night = night_of(perfect_set)
  expect Tie.all.all(tie => standing(tie, night.talks) == :mended)
  expect night.beat() < night_beats / 2
}

// The DJ's timing and speeds may be anything, but mostly they're close enough for people to talk.
type Error = Int where -12 <= it <= 12
data Turn { record: Record, length: Length, error: Error, meddling: Move?, meddles_at: u8 }

// This watches the room from outside, and keeps its own count of who has been dancing how long.
fn watch_beat(edit night: Night, edit danced: List<Int>) {
  for guest in Guest.all {
    danced[Int(guest)] = if night.stance(guest) is :dancing(_) { danced[Int(guest)] + 1 } else { 0 }
  }

  night.advance()
  talks = night.talks_now()
  for talk in talks {
    expect talks.count(other => other.window == talk.window) == 1
    for speaker in [talk.first, talk.second] {
      expect talks.count(other => other.has(speaker.guest)) == 1
      expect night.stance(speaker.guest) is :idle
      if talk.start == night.beat() {
        expect danced[Int(speaker.guest)] >= 16
        expect night.mixer.is_blending() and night.mixer.is_audible(speaker.record)
      }
    }
  }
}

test "whatever the DJ does, talkers have danced a phrase and have a window to themselves" (
  turns: [Turn; 5],
) {
  var night = Night(), danced = List.filled(Guest.all.size, 0)
  for turn in turns {
    night.apply(:cue(turn.record))
    night.apply(:set_playing_tempo(turn.record.bpm * 10))
    night.apply(:set_cued_tempo(night.mixer.playing.tempo + turn.error))
    night.apply(:start_blend(turn.length))
    for beat in 0..turn.length.beats + 4 {
      if beat == turn.meddles_at % 64 and turn.meddling is some(move) { night.apply(move) }
      watch_beat(edit night, edit danced)
    }
  }
}

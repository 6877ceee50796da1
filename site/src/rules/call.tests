import ./dj { beat_at, run, run_until, start_blend_at, start_cut_at, who_talked }
import ./leaving { couples }
import ./night { Night }
import ./taxis { taxi_of }

fn call_at(edit night: Night, beat: Int, guest: Guest) {
  run_until(edit night, beat)
  expect night.call(guest) is none
}

// Plays on until a guest is dancing, and returns that beat.
fn gets_up(edit night: Night, guest: Guest) -> Int {
  while not night.dancers().has(guest) and not night.is_over() { night.advance() }
  night.beat()
}

fn expect_refusal(edit night: Night, guest: Guest, why: Refusal) {
  before = copy night
  expect night.call(guest) == why and night == before
}

test "a call gets Kit up in time to talk in a blend of two phrases" {
  var night = Night()
  start_blend_at(edit night, beat_at(8, 5), :cherry, 120, :two_phrases)
  var uncalled = copy night
  call_at(edit night, beat_at(8, 7), :kit)
  expect gets_up(edit night, :kit) == beat_at(8, 7) + 1 and night.calls_left() == 2
  expect gets_up(edit night, :winston) == beat_at(8, 11) and night.dancers().has(:walt)
  run_until(edit night, beat_at(8, 30))
  expect who_talked(night) == [(Guest.juno, Guest.kit, beat_at(8, 11) + 1)]
  expect couples(night.talks) == night.talks

  expect gets_up(edit uncalled, :kit) == beat_at(8, 11)
  run_until(edit uncalled, beat_at(8, 30))
  expect uncalled.talks.is_empty()
}

test "three guests can be called before one beat, each for one call, and then there are no more" {
  var night = Night()
  start_cut_at(edit night, beat_at(8, 5), :cherry)
  call_at(edit night, beat_at(8, 7), :kit)
  expect_refusal(edit night, :kit, :already_called)
  for guest in [Guest.winston, :walt] { call_at(edit night, beat_at(8, 7), guest) }
  expect night.calls_left() == 0 and night.dancers() == [Guest.bev]
  run(edit night, 1)
  expect night.dancers() == [Guest.bev, :kit, :winston, :walt]

  start_cut_at(edit night, beat_at(8, 10), :telephone)
  start_cut_at(edit night, beat_at(8, 15), :whistle)
  run_until(edit night, beat_at(8, 17))
  expect_refusal(edit night, :walt, :none_left)
  expect gets_up(edit night, :walt) == beat_at(8, 21)
}

test "the next time, a guest who was called takes their usual time" {
  var night = Night()
  start_cut_at(edit night, beat_at(8, 5), :cherry)
  call_at(edit night, beat_at(8, 7), :kit)
  start_cut_at(edit night, beat_at(8, 10), :telephone)
  run_until(edit night, beat_at(8, 11) - 1)
  expect night.dancers().has(:kit)
  run(edit night, 1)
  expect night.stance(:kit) is :idle
  start_cut_at(edit night, beat_at(8, 15), :cherry)
  expect gets_up(edit night, :kit) == beat_at(8, 21)
  expect night.dancers() == [Guest.bev, :kit, :winston, :walt]
  expect night.floors[beat_at(8, 21) - 1] == [Guest.bev]
}

test "a dancer can't be called, and a call hurries nobody else" {
  var night = Night()
  start_cut_at(edit night, beat_at(8, 5), :telephone)
  expect_refusal(edit night, :geoff, :dancing)
  call_at(edit night, beat_at(8, 6), :tom)
  expect gets_up(edit night, :tom) == beat_at(8, 6) + 1
  expect gets_up(edit night, :mo) == beat_at(8, 6) + 2
  expect gets_up(edit night, :lenny) == beat_at(8, 7) + 2
}

test "calling a latecomer sends away Juno's taxi" {
  var night = Night(evening: :numbered(1))
  start_blend_at(edit night, beat_at(8, 18), :cherry, 120, :two_phrases)
  var uncalled = copy night
  run_until(edit night, beat_at(8, 20) - 1)
  expect_refusal(edit night, :kit, :away)
  call_at(edit night, beat_at(8, 21), :kit)
  run_until(edit night, beat_at(8, 25) + 32)
  expect who_talked(night) == [(Guest.juno, Guest.kit, beat_at(8, 25) + 1)]
  expect taxi_of(:juno, night) == :booked
  run(edit night, 1)
  expect taxi_of(:juno, night) == :sent_away

  run_until(edit uncalled, beat_at(8, 50))
  expect uncalled.talks.is_empty() and uncalled.departure(:juno) == beat_at(8, 50)
  start_cut_at(edit uncalled, beat_at(8, 50), :mirrorball)
  run(edit uncalled, 4)
  expect_refusal(edit uncalled, :juno, :away)
}

test "a guest can be called from the beat before their record comes in, but not on its last" {
  var night = Night()
  start_cut_at(edit night, beat_at(8, 5), :cherry)
  run_until(edit night, beat_at(8, 6) - 2)
  expect_refusal(edit night, :kit, :not_their_song)
  call_at(edit night, beat_at(8, 6) - 1, :kit)
  expect gets_up(edit night, :kit) == beat_at(8, 6)
  start_cut_at(edit night, beat_at(8, 7) - 1, :telephone)
  expect_refusal(edit night, :walt, :not_their_song)
}

test "a call is spent if its record is cut off before the next beat, and isn't kept for later" {
  var night = Night()
  start_cut_at(edit night, beat_at(8, 5), :cherry)
  call_at(edit night, beat_at(8, 7) - 1, :kit)
  start_cut_at(edit night, beat_at(8, 7) - 1, :telephone)
  start_cut_at(edit night, beat_at(8, 7), :cherry)
  expect gets_up(edit night, :kit) == beat_at(8, 13) and night.calls_left() == 2
}

test "someone who's talking can't be called, even to their own record" {
  var night = Night()
  start_blend_at(edit night, beat_at(8, 5), :telephone, 118, :two_phrases)
  run_until(edit night, beat_at(8, 11))
  expect_refusal(edit night, :mo, :talking)
}

test "a clash seats a guest who was called, and they can't be called through it" {
  var night = Night()
  start_blend_at(edit night, beat_at(8, 5), :cherry, 120, :four_phrases)
  call_at(edit night, beat_at(8, 7), :kit)
  night.apply(:set_cued_tempo(1320))
  run(edit night, 3)
  expect night.dancers().has(:kit) and night.mixer.drift() == 200
  run(edit night, 1)
  expect night.stance(:kit) == :listening(:cherry, 0)
  expect_refusal(edit night, :kit, :clash)
}

import ./dj { beat_at, finish_blend, run, run_until, start_blend_at, start_cut_at, who_talked }
import ./evening { evenings }
import ./guests { Guest, Tie }
import ./mixer { Length }
import ./night { Night, night_beats }
import ./records { Record }
import ./talk { mended_count }

fn first_evening() -> Night { Night(evening: :numbered(1)) }

fn leavers(night: Night) -> List<(Guest, Int)> {
  Guest.all.filter_map(guest => (guest, try night.departure(guest))).sorted_by(((_, beat)) => beat)
}

test "a latecomer hears the room from the first beat of their minute, and takes their usual time" {
  var night = first_evening()
  expect Guest.all.filter(guest => night.is_in_hall(guest))
    == [Guest.mo, :geoff, :tom, :bev, :juno, :winston, :ray, :walt]
  start_cut_at(edit night, beat_at(8, 5), :cherry)
  run_until(edit night, beat_at(8, 20) - 1)
  expect not night.is_in_hall(:kit) and night.stance(:kit) is :idle
  run(edit night, 1)
  expect night.is_in_hall(:kit) and night.stance(:kit) == :listening(:cherry, 0)
  run_until(edit night, beat_at(8, 25) - 1)
  expect not night.dancers().has(:kit)
  run(edit night, 1)
  expect night.dancers().has(:kit)
  run_until(edit night, beat_at(9, 30))
  expect leavers(night) == [(Guest.geoff, 120), (Guest.juno, 200), (Guest.tom, 360)]
}

test "a taxi waits for as long as its guest's record plays" {
  var night = first_evening()
  run_until(edit night, night_beats)
  expect leavers(night) == [
    (Guest.tom, beat_at(9, 30)),
    (Guest.winston, beat_at(9, 45)),
    (Guest.ray, beat_at(11, 10)),
    (Guest.walt, beat_at(11, 30)),
  ]
  expect night.dancers() == [Guest.geoff, :bev, :juno]
}

test "a taxi waits for someone who's only listening, and for a record that's fading out" {
  // The two records are too far apart for anyone to dance.
  var night = first_evening()
  start_blend_at(edit night, beat_at(8, 25), :ferry, 100, :two_phrases)
  run_until(edit night, beat_at(8, 34) - 1)
  expect night.stance(:geoff) is :listening(_, _) and leavers(night).is_empty()
  run(edit night, 1)
  expect leavers(night) == [(Guest.geoff, beat_at(8, 34))]
}

test "a taxi doesn't wait for a record that's only on its way" {
  var night = first_evening()
  start_cut_at(edit night, 0, :cherry)
  ask = each(beat_at(8, 30) - 1, beat_at(8, 30))
  start_cut_at(edit night, ask, :umbrella)
  run(edit night, 8)
  expect night.is_in_hall(:geoff) == (ask < beat_at(8, 30))
}

test "a quarrel holds a taxi until it ends, and its guest never comes back" {
  var night = first_evening()
  start_cut_at(edit night, beat_at(8, 15), :thunder)
  start_blend_at(edit night, beat_at(8, 22), :ferry, 90, :two_phrases)
  start_cut_at(edit night, beat_at(8, 36), :umbrella)
  run(edit night, 40)
  expect who_talked(night) == [(Guest.mo, Guest.geoff, beat_at(8, 27))]
  expect leavers(night) == [(Guest.geoff, beat_at(8, 35))] and night.stance(:geoff) is :idle
}

test "small talk sends away both guests' taxis, long before they're due" {
  var night = first_evening()
  start_cut_at(edit night, 0, :lighthouse)
  start_blend_at(edit night, beat_at(8, 10), :houseplant, 88, :three_phrases)
  start_cut_at(edit night, beat_at(8, 30), :sunrise)
  run_until(edit night, night_beats)
  expect who_talked(night) == [(Guest.tom, Guest.juno, beat_at(8, 19))]
  expect leavers(night).map(((guest, _)) => guest) == [Guest.geoff, :winston, :bev, :walt]
}

test "one set of cuts and blends has all seven pairs make up in evening 1" {
  var night = first_evening()
  start_blend_at(edit night, beat_at(8, 2), :telephone, 118, :two_phrases)
  start_cut_at(edit night, beat_at(8, 14), :mirrorball)
  start_blend_at(edit night, beat_at(8, 20), :cherry, 120, :three_phrases)
  start_cut_at(edit night, beat_at(8, 40), :telephone)
  start_blend_at(edit night, beat_at(9, 0), :foxes, 112, :two_phrases)
  start_cut_at(edit night, beat_at(9, 12), :ferry)
  start_blend_at(edit night, beat_at(9, 20), :umbrella, 98, :three_phrases)
  start_blend_at(edit night, beat_at(10, 0), :cherry, 112, :two_phrases)
  start_cut_at(edit night, beat_at(10, 20), :thunder)
  start_blend_at(edit night, beat_at(10, 40), :whistle, 94, :two_phrases)
  start_blend_at(edit night, beat_at(11, 0), :pineapple, 100, :two_phrases)
  run_until(edit night, night_beats)
  expect mended_count(night.talks) == 7 and leavers(night).is_empty()
  (one, other, start) = who_talked(night)[night.talks.size - 1]
  expect (one, other) == (Guest.walt, Guest.odette) and beat_at(11, 6) <= start < beat_at(11, 7)
}

// Two records that reconcile a pair, and a speed that suits both.
table remedy(tie: Tie) -> (Record, Record, Int) {
  :parents     => (:mirrorball, :telephone, 118)
  :friends     => (:telephone, :foxes, 112)
  :sisters     => (:cherry, :umbrella, 112)
  :pen_pals    => (:mirrorball, :cherry, 120)
  :bakers      => (:ferry, :umbrella, 98)
  :bandmates   => (:thunder, :whistle, 94)
  :sweethearts => (:whistle, :pineapple, 100)
}

fn arrival_of(tie: Tie, night: Night) -> Int {
  night.evening.meeting(tie) else panic("an evening has a time for each pair")
}

test "in every evening all seven pairs can make up, with nobody going early" {
  set_time_limit(2m)

  for evening in evenings[1..] {
    var night = Night(evening: evening)
    for tie in Tie.all.sorted_by(tie => arrival_of(tie, night)) {
      (first, second, bpm) = remedy(tie)
      start_cut_at(edit night, night.beat(), first)
      start = max(night.beat() + 4, arrival_of(tie, night))
      start_blend_at(edit night, start, second, bpm, Length.three_phrases)
      finish_blend(edit night)
    }

    run_until(edit night, night_beats)
    expect (evening, mended_count(night.talks), leavers(night).size) == (evening, 7, 0)
  }
}

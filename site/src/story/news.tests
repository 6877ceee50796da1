import ../rules/dj { beat_at, run_until, start_blend_at, start_cut_at }
import ../rules/night { night_beats }

fn headlines(night: Night) -> List<Text> {
  notices(night).map(notice => "{notice.beat / 4} {notice.words.cut('.').0}")
}

test "every latecomer has an excuse of their own, and every leaver a reason" {
  expect Set.of(Tie.all.flat_map(tie => ["{excuse(tie)}", "{reason(tie)}"])).size == 14
}

test "each arrival, due taxi and departure is announced, in order" {
  var night = Night(evening: :numbered(1))
  run_until(edit night, beat_at(8, 20) - 1)
  expect headlines(night) == ["0 Mo walks in"]
  run_until(edit night, night_beats)
  expect headlines(night) == [
    "0 Mo walks in", "20 Kit walks in", "30 Geoff’s taxi is here", "50 Juno’s taxi is here",
    "60 Priya walks in", "75 Dez walks in", "90 Tom’s taxi is here", "90 Tom goes",
    "105 Winston’s taxi is here", "105 Winston goes", "120 Carol walks in",
    "150 Bev’s taxi is here", "160 Lenny walks in", "180 Odette walks in", "190 Ray’s taxi is here",
    "190 Ray goes", "210 Walt’s taxi is here", "210 Walt goes",
  ]
}

test "nothing is announced in Full house" {
  var night = Night()
  run_until(edit night, night_beats)
  expect notices(night).is_empty()
}

test "a taxi comes during a talk that will send it away, but not once that has ended" {
  // Geoff takes six beats to get up, so the talk ends two beats either side of 8:30.
  (minute, does_come) = each((17, false), (18, true))
  var night = Night(evening: :numbered(1))
  start_cut_at(edit night, 0, :foxes)
  start_blend_at(edit night, beat_at(8, minute - 2), :umbrella, 108, :two_phrases)
  run_until(edit night, beat_at(8, 40))
  expect night.talks.map(talk => talk.start + 32) == [beat_at(8, minute + 12) + 2]
  expect headlines(night).has("30 Geoff’s taxi is here") == does_come
}

fn part_of(record: Record, part: Part, beats: Int) -> List<Hit> {
  hits_between(record, 0, beats * 1000).filter(hit => hit.part == part)
}

test "every song has eight whole bars, and a tune of its own" {
  for song in songs {
    expect song.chords.size == 8
    expect song.tune.split(' ').list().map(bar => bar.size) == List.filled(8, 8)
    expect songs.count(other => other.tune == song.tune) == 1
  }
}

test "no two records play the same tune" {
  tunes = Record.all.map(record => part_of(record, :lead, 32).map(hit => (hit.pitch, hit.at)))
  expect tunes.all(tune => not tune.is_empty() and tunes.count(other => other == tune) == 1)
}

test "a tune is read with its rests and held notes" {
  // The disco record begins "e--a-ge-".
  expect part_of(:mirrorball, :lead, 4).map(hit => (hit.pitch, hit.at, hit.steps))
    == [(76, 0, 6), (81, 1500, 4), (79, 2500, 2), (76, 3000, 4)]
}

test "the bass follows the chords" {
  roots = part_of(:thunder, :bass, 16).filter(hit => hit.at % 4000 == 0)
  expect roots.map(hit => hit.pitch) == [45, 41, 36, 43]
}

test "swing delays the second half of a beat" {
  expect part_of(:lighthouse, :drums, 2).filter(hit => hit.instrument == :hat).map(hit => hit.at)
    == [0, 660, 1000, 1660]
}

test "cutting a stretch in two loses no hit and doubles none" (
  record: Record,
  from: u16,
  first: u8,
  second: u8,
) {
  start = 2 * Int(from) - 500
  middle = start + 8 * Int(first)
  end = middle + 8 * Int(second)
  expect hits_between(record, start, middle) + hits_between(record, middle, end)
    == hits_between(record, start, end)
}

// Reads a song's patterns as notes.
import ../rules/records { Record }
import ./instruments { Instrument }
import ./songs { Song, songs }

pub type Part = drums | bass | backing | lead

// `at` is in thousandths of a beat from the start of the record, and `steps` is how many sixteenth
// notes it lasts.
pub data Hit { part: Part, instrument: Instrument, pitch: Int, at: Int, steps: Int = 1 }

const beat_steps = 4
const bar_steps = 16
const verse_bars = 8

// The hits from one place in a record up to another, in thousandths of a beat. A record goes round
// for as long as it's left on.
pub fn hits_between(record: Record, from: Int, to: Int) -> List<Hit> {
  song = songs[Int(record)]
  var hits = List<Hit>()
  for step in max(from, 0) / 1000 * beat_steps..to.ceil_div(1000) * beat_steps {
    at = step / beat_steps * 1000 + swung(song, step % beat_steps)
    if from <= at < to {
      hits += drum_hits(song, step, at) + chord_hits(song, step, at) + lead_hits(song, step, at)
    }
  }

  hits
}

fn swung(song: Song, step: Int) -> Int {
  [0, song.swing / 2, song.swing, (song.swing + 1000) / 2][step]
}

table drum_for(letter: u8) -> (Instrument, Int)? {
  'k'  => (:kick, 31)
  's'  => (:snare, 60)
  'c'  => (:clap, 60)
  'r'  => (:rim, 79)
  'h'  => (:hat, 60)
  'o'  => (:open_hat, 60)
  else => none
}

fn drum_hits(song: Song, step: Int, at: Int) -> List<Hit> {
  song.drums.filter_map(pattern => {
    (instrument, pitch) = try drum_for(pattern[step % bar_steps])
    Hit { part: :drums, instrument, pitch, at, steps: 3 }
  })
}

// A degree counts white keys up from middle C.
fn pitch_of(degree: Int) -> Int {
  60 + 12 * degree.floor_div(7) + [0, 2, 4, 5, 7, 9, 11][degree.floor_mod(7)]
}

fn degree_of(letter: u8) -> Int? { "CDEFGABcdefgab".bytes.find(letter) }

// How many places of a pattern the note at `index` fills.
fn held_for(pattern: [u8], index: Int) -> Int {
  1 + (pattern[index + 1..].find_where(letter => letter != '-') else pattern.size - index - 1)
}

// The degrees above a chord's root that a letter stands for.
fn chord_tones(letter: u8) -> List<Int> {
  match letter {
    '1' => [0]
    '3' => [2]
    '5' => [4]
    '8' => [7]
    'x' => [0, 2, 4]
    '7' => [0, 2, 4, 6]
    else => []
  }
}

fn chord_hits(song: Song, step: Int, at: Int) -> List<Hit> {
  root = degree_of(song.chords[step / bar_steps % verse_bars]) else panic("a chord is a letter")

  // Chords from G up are played an octave lower, to keep them all under the tune.
  near_root = if root >= 4 { root - 7 } else { root }
  var hits = List<Hit>()
  for (part, (instrument, pattern), base) in [
    (Part.bass, song.bass, root - 14),
    (Part.backing, song.backing, near_root),
  ] {
    steps = held_for(pattern.bytes, step % bar_steps)
    for tone in chord_tones(pattern[step % bar_steps]) {
      hits.push(Hit { part, instrument, pitch: pitch_of(base + tone), at, steps })
    }
  }

  hits
}

// The tune is played plain, then with a piano above it, and then it rests for half a verse.
fn lead_hits(song: Song, step: Int, at: Int) -> List<Hit> {
  bar = step / bar_steps % verse_bars
  verse = step / bar_steps / verse_bars % 3
  if step % 2 == 1 or (verse == 2 and bar < verse_bars / 2) { return [] }

  index = bar * 9 + step % bar_steps / 2
  degree = degree_of(song.tune[index]) else return []
  pitch = pitch_of(degree) + if song.lead == :whistle { 12 } else { 0 }
  hit = Hit {
    part: :lead,
    instrument: song.lead,
    pitch,
    at,
    steps: 2 * held_for(song.tune.bytes, index),
  }

  if verse != 1 { return [hit] }
  [hit, Hit { ..hit, part: :backing, instrument: :piano, pitch: pitch_of(degree + 7) }]
}

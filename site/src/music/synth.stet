// Turns notes into samples. This runs on the browser's audio thread.
import ./instruments { Note }
import ./voice { Voice }

pub type Synth {
  rate: F64,
  voices: List<Voice> = [],
  walls: List<Wall>,
  // These count samples. `next_beat` is when the beats that have been queued run out.
  now: Int = 0,
  next_beat: F64 = 0.0,
  // When a cut is due, and the voices that it will silence.
  cut_at: F64? = none,
  outgoing: List<Voice> = [],
  // Scratch space for a block.
  stereo: List<F64> = [],
  echo: List<F64> = [],
}

pub fn Synth.new(rate: F64) -> Synth {
  walls = [0.0437, 0.0511, 0.0613, 0.0709, 0.0797, 0.0893].map(seconds => {
    Wall { samples: List.filled((seconds * rate).to_int_clamped(1, 100_000), 0.0) }
  })

  Synth { rate, walls }
}

// The sound runs this many seconds behind the page, so that a beat that's sent a little late can
// still follow straight on from the last.
const lead = 0.09

// Plays a beat that lasts `seconds`, straight after the one before. If that's over, or is too far
// off to keep up with the page, the timing starts afresh. If it `cuts_in`, nothing from before it
// rings on once it begins.
pub fn Synth.queue_beat(edit self, notes: [Note], seconds: F64, cuts_in: Bool = false) {
  waiting = (@next_beat - F64(@now)) / @rate
  if waiting <= 0.0 or waiting > 3.0 * lead { @next_beat = F64(@now) + lead * @rate }
  if cuts_in {
    @cut_at = @next_beat
    @outgoing.append(replace(edit @voices, []))
  }

  for note in notes {
    delay = (@next_beat + note.start * @rate - F64(@now)).to_int_clamped(0, 10_000_000)
    @voices.push(Voice(note, @rate, delay, @now + delay))
  }

  @next_beat += seconds * @rate
}

pub fn Synth.hush(edit self) {
  for edit voice in @voices { voice.stop() }
  for edit voice in @outgoing { voice.stop() }
  @next_beat = 0.0
}

const volume = 0.8

// The block's samples are left and right in turn.
pub fn Synth.fill(edit self, edit block: [F32]) {
  frames = block.size / 2
  blank(edit @stereo, 2 * frames)
  blank(edit @echo, frames)
  for edit voice in @voices { voice.play(edit @stereo, edit @echo) }
  for edit voice in @outgoing { voice.play(edit @stereo, edit @echo) }
  @voices.retain(voice => not voice.is_finished())
  for index, edit wall in @walls { wall.reflect(@echo, edit @stereo, index % 2) }
  if @cut_at is some(at) and at < F64(@now + 2 * frames) { @make_cut() }

  // A loud moment is squashed, so it can never go beyond what the speakers take.
  for index, sample in @stereo { block[index] = F32((sample * volume).tanh()) }
  @now += frames
}

// Ends the old sound, echo and all, with the last whole block before a cut. That block fades out,
// or there would be a click.
fn Synth.make_cut(edit self) {
  size = F64(@stereo.size)
  for index, edit sample in @stereo { sample *= 1.0 - F64(index) / size }
  for edit wall in @walls { wall.clear() }
  @outgoing.clear()
  @cut_at = none
}

fn blank(edit samples: List<F64>, size: Size) {
  if samples.size == size { samples.fill(0.0) } else { samples = List.filled(size, 0.0) }
}

// An echo that comes back again and again, duller each time. A few of them sound like a hall.
type Wall { samples: List<F64>, at: Int = 0, dulled: F64 = 0.0 }

fn Wall.clear(edit self) {
  @samples.fill(0.0)
  @dulled = 0.0
}

fn Wall.reflect(edit self, echo: [F64], edit stereo: [F64], channel: Int) {
  for index, sample in echo {
    @dulled += 0.4 * (@samples[@at] - @dulled)
    stereo[2 * index + channel] += 0.16 * @dulled
    @samples[@at] = sample + 0.72 * @dulled
    @at = (@at + 1) % @samples.size
  }
}

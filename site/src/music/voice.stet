// One note, as it sounds.
import math { tau }
import ./instruments { Note, Wave }

pub type Voice {
  note: Note,
  rate: F64,
  // This counts samples since the note began, and is negative until then.
  age: Int,
  // These are shares of a cycle, for the two oscillators.
  phase: F64 = 0.0,
  other_phase: F64 = 0.31,
  // These start at 1. The first falls for as long as the note lasts, and the second once it's over.
  fall: F64 = 1.0,
  release: F64 = 1.0,
  // The two stages of the filter.
  smooth: F64 = 0.0,
  smoother: F64 = 0.0,
  noise_seed: Int,
  last_noise: F64 = 0.0,
}

const release_seconds = 0.04
const silence = 0.001

// The note starts after `delay` samples.
pub fn Voice.new(note: Note, rate: F64, delay: Int, seed: Int) -> Voice {
  Voice { note, rate, age: -delay, noise_seed: 1 + seed % 30_000 * 7919 }
}

pub fn Voice.is_finished(self) -> Bool { @release < silence }

// Lets the note go now, or drops it if it hasn't started.
pub fn Voice.stop(edit self) {
  @note.length = 0.0
  if @age <= 0 { @release = 0.0 }
}

// Adds a block of the note to `stereo`, whose samples are left and right in turn, and to `echo`.
pub fn Voice.play(edit self, edit stereo: [F64], edit echo: [F64]) {
  instrument = @note.instrument
  (wave, sustain, send) = (instrument.wave, instrument.sustain, instrument.echo)

  // The pitch and the filter change slowly enough to be set once for the block.
  step = @frequency() / @rate
  other_step = step * (1.0 + instrument.chorus)
  is_doubled = instrument.chorus > 0.0
  openness = 1.0 - (-tau * instrument.cutoff * (0.45 + 0.55 * @fall) / @rate).exp()
  falling = (-1.0 / (instrument.decay * @rate)).exp()
  releasing = (-1.0 / (release_seconds * @rate)).exp()
  (attack, length) = (instrument.attack * @rate, @note.length * @rate)
  gain = instrument.gain * @note.gain
  (left, right) = (min(1.0 - @note.pan, 1.0), min(1.0 + @note.pan, 1.0))

  for index in 0..echo.size {
    @age += 1
    if @age <= 0 { continue }
    @phase = wrapped(@phase + step)
    @other_phase = wrapped(@other_phase + other_step)
    var raw = @oscillate(wave, @phase, step)
    if is_doubled {
      raw = 0.65 * raw + 0.35 * @oscillate(wave, @other_phase, step)
    }

    @smooth += openness * (raw - @smooth)
    @smoother += openness * (@smooth - @smoother)

    @fall *= falling
    if F64(@age) > length { @release *= releasing }
    envelope = min(F64(@age) / attack, 1.0) * (sustain + (1.0 - sustain) * @fall) * @release
    sample = @smoother * envelope * gain
    stereo[2 * index] += sample * left
    stereo[2 * index + 1] += sample * right
    echo[index] += sample * send
  }
}

fn Voice.frequency(self) -> F64 {
  seconds = F64(max(@age, 0)) / @rate
  plain = 440.0 * (2.0).pow(F64(@note.pitch - 69) / 12.0)

  // A kick drum is a low note that swoops down from far above.
  if @note.instrument == :kick { return plain * (1.0 + 3.5 * (-seconds / 0.022).exp()) }
  plain * (1.0 + @note.instrument.vibrato * min(3.0 * seconds, 1.0) * (tau * 5.5 * seconds).sin())
}

fn Voice.oscillate(edit self, wave: Wave, phase: F64, step: F64) -> F64 {
  match wave {
    :sine => (tau * phase).sin()
    :bell => (tau * phase + 1.8 * @fall * (2.0 * tau * phase).sin()).sin()
    :saw => saw(phase, step)
    :square => saw(phase, step) - saw(wrapped(phase + 0.5), step)
    :noise => @noise() + 0.4 * @fall * (tau * phase).sin()
    :hiss => {
      before = @last_noise
      (@noise() - before) * 0.7
    }
  }
}

// This is the Lehmer generator, whose products are small enough to be quick in JavaScript.
fn Voice.noise(edit self) -> F64 {
  @noise_seed = @noise_seed * 48_271 % 2_147_483_647
  @last_noise = F64(@noise_seed) / 1_073_741_824.0 - 1.0
  @last_noise
}

fn wrapped(phase: F64) -> F64 {
  if phase >= 1.0 { phase - 1.0 } else { phase }
}

// The jump is rounded off over a sample on each side, or high notes would have false overtones.
fn saw(phase: F64, step: F64) -> F64 {
  ramp = 2.0 * phase - 1.0
  after = 1.0 - phase / step
  before = 1.0 - (1.0 - phase) / step
  if after > 0.0 {
    ramp + after * after
  } else if before > 0.0 {
    ramp - before * before
  } else {
    ramp
  }
}

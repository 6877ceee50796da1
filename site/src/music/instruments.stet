// The sounds that the records are made of.

// `bell` is a sine that's bent by another, and `hiss` is noise without its low end.
pub type Wave = sine | bell | saw | square | noise | hiss

// A note swells for `attack` seconds, and then falls toward `sustain` over about `decay` seconds.
// Its filter starts at `cutoff` hertz, and closes as it falls. `chorus` is how far a second
// oscillator is out of tune, and `vibrato` is how far both waver, as shares of the frequency.
pub table Instrument | wave: Wave | attack: F64 | decay: F64 | sustain: F64 | cutoff: F64
    | chorus: F64 | vibrato: F64 | gain: F64 | echo: F64 {
  kick        | :sine   | 0.001 | 0.1   | 0.0  | 4000.0  | 0.0   | 0.0   | 0.75 | 0.0
  snare       | :noise  | 0.001 | 0.06  | 0.0  | 6500.0  | 0.0   | 0.0   | 0.5  | 0.3
  clap        | :hiss   | 0.008 | 0.05  | 0.0  | 3200.0  | 0.0   | 0.0   | 1.1  | 0.6
  rim         | :bell   | 0.001 | 0.018 | 0.0  | 9000.0  | 0.0   | 0.0   | 0.3  | 0.5
  hat         | :hiss   | 0.001 | 0.018 | 0.0  | 16000.0 | 0.0   | 0.0   | 0.2  | 0.1
  open_hat    | :hiss   | 0.002 | 0.08  | 0.0  | 16000.0 | 0.0   | 0.0   | 0.16 | 0.1
  round_bass  | :square | 0.006 | 0.3   | 0.5  | 520.0   | 0.0   | 0.0   | 0.19 | 0.0
  synth_bass  | :saw    | 0.003 | 0.12  | 0.5  | 1300.0  | 0.0   | 0.0   | 0.32 | 0.0
  piano       | :bell   | 0.003 | 0.45  | 0.1  | 6000.0  | 0.002 | 0.0   | 0.13 | 0.4
  organ       | :square | 0.008 | 0.2   | 0.8  | 1900.0  | 0.004 | 0.002 | 0.1  | 0.4
  guitar      | :saw    | 0.002 | 0.2   | 0.12 | 3800.0  | 0.003 | 0.0   | 0.17 | 0.3
  strings     | :saw    | 0.09  | 0.8   | 0.8  | 2200.0  | 0.007 | 0.002 | 0.08 | 0.7
  voice       | :square | 0.05  | 0.5   | 0.8  | 1300.0  | 0.003 | 0.009 | 0.2  | 0.7
  brass       | :saw    | 0.025 | 0.2   | 0.7  | 3400.0  | 0.004 | 0.004 | 0.33 | 0.4
  whistle     | :sine   | 0.04  | 0.4   | 0.8  | 9000.0  | 0.0   | 0.012 | 0.17 | 0.7
  reed        | :square | 0.015 | 0.3   | 0.7  | 3000.0  | 0.002 | 0.004 | 0.18 | 0.6
  lead_guitar | :saw    | 0.008 | 0.6   | 0.7  | 4200.0  | 0.008 | 0.011 | 0.26 | 0.7
  chime       | :bell   | 0.002 | 0.3   | 0.0  | 12000.0 | 0.003 | 0.0   | 0.35 | 0.6
}

// `pitch` is in semitones, with middle C at 60. `pan` runs from -1 on the left to 1 on the right.
// `start` and `length` are in seconds.
pub data Note {
  instrument: Instrument,
  pitch: Int,
  start: F64,
  length: F64,
  gain: F64 = 1.0,
  pan: F64 = 0.0,
}

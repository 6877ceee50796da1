// What comes out of the mixer on one beat.
import ../rules/mixer { Deck, Mixer, full_level }
import ../rules/records { Record, phrase_beats }
import ../rules/terms { can_be_heard }
import ./instruments { Note }
import ./score { Part, hits_between }

// A tempo is in tenths of a beat a minute, so it's the number of beats in this time.
const tempo_span = 10m

pub fn beat_length(tempo: Int) -> Duration { tempo_span / tempo }

// The synthesizer's notes are timed more finely than a Duration, which has whole microseconds.
pub fn beat_seconds(tempo: Int) -> F64 { tempo_span.float_seconds() / F64(tempo) }

// A stretch of one record, in thousandths of a beat, and how it's mixed.
data Channel {
  record: Record,
  from: Int,
  to: Int,
  gain: F64,
  pan: F64 = 0.0,
  is_leading: Bool = true,
}

// What the guests hear.
pub fn room_notes(mixer: Mixer) -> List<Note> {
  room_channels(mixer).flat_map(channel => notes_of(channel, mixer.playing.tempo))
}

// What the DJ hears while trying the cued record, which has the room faintly behind it. The record
// is lined up again at each phrase, so a difference in speed can be heard to build up.
pub fn headphone_notes(mixer: Mixer) -> List<Note> {
  deck = mixer.cued else return room_notes(mixer)
  if mixer.is_blending() { return room_notes(mixer) }

  stride = 1000 * deck.tempo / mixer.playing.tempo
  into_phrase = mixer.played % phrase_beats
  from = (mixer.played - into_phrase) * 1000 + into_phrase * stride
  cued = Channel { record: deck.record, from, to: from + stride, gain: 1.0, pan: 0.5 }
  room = Channel { ..playing_channel(mixer), gain: 0.35, pan: -0.8, is_leading: false }
  [room, cued].flat_map(channel => notes_of(channel, mixer.playing.tempo))
}

// What the DJ hears of a record by itself, once `played` beats of it have gone by.
pub fn preview_notes(deck: Deck, played: Int) -> List<Note> {
  from = played * 1000
  notes_of(Channel { record: deck.record, from, to: from + 1000, gain: 1.0 }, deck.tempo)
}

fn fader(mixer: Mixer, record: Record) -> F64 { F64(mixer.level(record)) / F64(full_level) }

fn playing_channel(mixer: Mixer) -> Channel {
  record = mixer.playing.record
  from = mixer.played * 1000
  Channel { record, from, to: from + 1000, gain: fader(mixer, record) }
}

// Two bass lines would be mud, so the lead passes from one record to the other halfway through.
fn room_channels(mixer: Mixer) -> List<Channel> {
  // The room's mix has a channel for each record that the guests can hear, and for no other.
  claim every record: Record {
    result.any(channel => channel.record == record) == can_be_heard(record, mixer)
  }

  playing = playing_channel(mixer)
  record = mixer.incoming() else return [playing]
  blend = mixer.blend else panic("a record comes in only during a blend")

  is_late = 2 * blend.elapsed >= blend.length.beats
  from = blend.elapsed * 1000 + blend.drift
  to = from + 1000 + blend.slip
  [
    Channel { ..playing, pan: -0.35, is_leading: not is_late },
    Channel { record, from, to, gain: fader(mixer, record), pan: 0.35, is_leading: is_late },
  ]
}

table gain_of(part: Part, is_leading: Bool) -> F64 {
  _        | true  => 1.0
  :drums   | false => 0.6
  :lead    | false => 0.65
  :backing | false => 0.3
  :bass    | false => 0.0
}

// Fits the channel's stretch of record into one beat at this tempo.
fn notes_of(channel: Channel, tempo: Int) -> List<Note> {
  seconds_each = beat_seconds(tempo) / F64(channel.to - channel.from)
  notes = hits_between(channel.record, channel.from, channel.to).map(hit => Note {
    instrument: hit.instrument,
    pitch: hit.pitch,
    start: F64(hit.at - channel.from) * seconds_each,
    // A note ends a little early, to leave a gap before the next.
    length: F64(hit.steps * 250 - 60) * seconds_each,
    gain: channel.gain * gain_of(hit.part, channel.is_leading),
    pan: channel.pan,
  })

  notes.filter(note => note.gain > 0.0)
}

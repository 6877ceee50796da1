// Sends notes to the synthesizer on the browser's audio thread.
import browser
import sound
import ./music/instruments { Note }
import ./music/synth { Synth }

pub port Speakers {
  // A browser allows sound only after a click or a key press, so this is called in one.
  switch_on()

  // Plays a beat that lasts `seconds`, straight after the one before. If it `cuts_in`, nothing from
  // before it rings on once it begins.
  play_beat(notes: [Note], seconds: F64, cuts_in: Bool)
  hush()
}

pub data WebAudio {}

pub WebAudio is Speakers {
  fn switch_on(self) { wake() }

  fn play_beat(self, notes: [Note], seconds: F64, cuts_in: Bool) {
    send(:beat(notes, seconds, cuts_in))
  }

  fn hush(self) { send(:hush) }
}

type Message = beat(notes: List<Note>, seconds: F64, cuts_in: Bool) | hush

var context: AudioContext? = none

// The messages that the synthesizer has yet to take, oldest first.
var outbox: List<Message> = []

// This is true if the browser turned out to have no way to make the sound.
pub var is_broken = false

action wake() {
  restart if running

  if not window.supports("AudioContext") { @is_broken = true }
  if @is_broken { return }
  if @context is none { @context = AudioContext() }
  audio = @context else return
  await audio.resume() catch _ { @is_broken = true }
}

// While the synthesizer is starting, only the latest message is worth keeping. But a beat mustn't
// displace a hush, which has to stop what's sounding first.
fn send(message: Message) {
  @outbox.retain(earlier => earlier is :hush and message is not :hush)
  @outbox.push(message)
}

task run_synth {
  run while @context is not none

  audio = @context else return
  rate = audio.sample_rate
  var (node, synth) = await sound.keep(audio, () => Synth(rate), Synth.fill, channels: 2) else {
    @is_broken = true
    return
  }

  node.connect(audio.destination)
  loop {
    await until not @outbox.is_empty()
    match @outbox.remove(0) {
      // Beats that were queued while the device had the sound suspended would all come at once.
      :beat(notes, seconds, cuts_in) if audio.state == :running => {
        await synth.run((edit it) => it.queue_beat(notes, seconds, cuts_in: cuts_in))
      }
      else => await synth.run((edit it) => it.hush())
    }
  }
}

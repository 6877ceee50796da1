// The keyboard shortcuts.
import widgets/shortcuts { Command }
import ./game
import ./playback
import ./rules/mixer { Length }

pub type Shortcut = pause | slower | faster | longer | blend | headphones | mute | help

pub const commands: List<Command<Shortcut>> = [
  Command { id: :slower, label: "Slow the next record", keys: "[" },
  Command { id: :faster, label: "Speed up the next record", keys: "]" },
  Command { id: :longer, label: "Change the blend’s length", keys: "l" },
  Command { id: :blend, label: "Bring it in", keys: "b" },
  Command { id: :headphones, label: "Headphones", keys: "h" },
  Command { id: :pause, label: "Pause or play", keys: "p" },
  Command { id: :mute, label: "Mute", keys: "m" },
  Command { id: :help, label: "How to play", keys: "?" },
]

// Holding a key slides the speed along. Any other shortcut would flick back and forth.
pub fn Shortcut.repeats(self) -> Bool { self is :slower | :faster }

pub fn run(shortcut: Shortcut) {
  match shortcut {
    :slower => nudge(-1)
    :faster => nudge(1)
    :longer => game.choose_length(Length.all[(Int(game.length) + 1) % Length.all.size])
    :blend => game.start_blend()
    :headphones => game.toggle_headphones()
    :pause => game.toggle_pause()
    :mute => playback.toggle_mute()
    :help => game.open_help()
  }
}

fn nudge(tenths: Int) {
  deck = game.night.mixer.cued else return
  game.make(:set_cued_tempo(deck.tempo + tenths))
}

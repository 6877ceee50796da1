// The DJ calls a guest to the floor by name.
import ./guests { Guest }

pub const calls_a_night = 3

// `beat` is the beat of the night on which it was made. It takes effect on the one after.
pub data Call { guest: Guest, beat: Int }

// Why a guest can't be called. The last two are about the music on the next beat.
pub type Refusal = already_called | dancing | none_left | away | talking | not_their_song | clash

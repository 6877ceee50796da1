// The words that show by the microphone after a call, each for a few seconds.
import ./rules/call { Refusal }
import ./rules/guests { Guest }
import ./story/patter { explain }

const words_time = 5s

// Whom the DJ has just named, and why a call has just been refused.
pub var named: List<Guest> = []
pub var refusal_words: Text? = none

pub action announce(guest: Guest) {
  restart if running

  @refusal_words = none
  if not @named.has(guest) { @named.push(guest) }
  await sleep(words_time)
  @named = []
}

pub action show_refusal(refusal: Refusal, guest: Guest) {
  restart if running

  @refusal_words = explain(refusal, guest)
  await sleep(words_time)
  @refusal_words = none
}

pub fn clear() {
  @named = []
  @refusal_words = none
}

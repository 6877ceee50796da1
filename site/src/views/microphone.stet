// The DJ's microphone, under the picture of the hall, and the buttons that call a guest on it.
import icons { Icon }
import ../game
import ../microphone
import ../rules/guests { Guest }
import ../story/patter { dedication }

pub view Microphone() {
  live left = game.night.calls_left()

  <div class="microphone">
    <p class="calls-left" class.spent={@left == 0} role="status">
      <Icon name={icons.mic}/>
      if @left == 0 { "No calls left" } else { "{@left.with_noun("call", "calls")} left" }
    </p>
    <div class="said" role="log" aria-label="Your microphone">
      if not microphone.named.is_empty() {
        words = dedication(microphone.named)
        <p class="dedication" key={words}>{words}</p>
      }
      if microphone.refusal_words is some(words) { <p class="refusal" key={words}>{words}</p> }
    </div>
  </div>
}

// It's never `disabled`, which would take the focus from it as soon as it had been pressed.
pub view CallButton(guest: Guest, children: view(), ...button) {
  <button
    class="plain"
    class.called={game.night.is_called(guest)}
    aria-disabled={game.night.refusal(guest) is not none}
    on.click={game.call(guest)}
    ...
  >
    children()
  </button>
}

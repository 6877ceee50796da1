// The street at the foot of the hall, where the taxis wait.
import ../game
import ../rules/guests { Guest }
import ../rules/taxis { taxi_of }

pub view Curb() {
  <div class="curb">
    <ul class="rank" aria-label="Taxis that are waiting">
      for guest in Guest.all if taxi_of(guest, game.night) == :waiting { <Cab guest={guest}/> }
    </ul>
  </div>
}

view Cab(guest: Guest) {
  <li class="cab">
    <svg viewBox="0 0 64 30" role="img" aria-label="{guest.called}’s taxi">
      <path d="M1 26V13L13 11L19 3H43L50 11L63 13V26ZM26 0H36V3H26Z" fill="#f2c14e"/>
      <path d="M17 10L21 5H41L45 10Z" fill="#27306b"/>
      <path class="wheels" d="M12 26.5h.1M52 26.5h.1"/>
      <text x="32" y="21.5">{guest.called}</text>
    </svg>
  </li>
}

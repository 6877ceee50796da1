// The street at the foot of the hall, where the taxis wait and the comings and goings are told.
import ../game
import ../rules/guests { Guest }
import ../rules/taxis { taxi_of }
import ../story/news { notices }
import ./time_of_night { time_at }

const notice_beats = 24

pub view Curb() {
  live awaited = Guest.all.filter(guest => taxi_of(guest, game.night) == :waiting)

  // A screen reader reads only what's added to a log, so the first notice waits for the first beat.
  live beat = game.night.beat()
  live fresh = notices(game.night).filter(notice => 0 < @beat < notice.beat + notice_beats)

  <div class="curb">
    <div class="news" role="log" aria-label="Comings and goings">
      for notice in @fresh key notice.words {
        <p><time>{time_at(notice.beat)}</time> " {notice.words} "</p>
      }
    </div>
    if not @awaited.is_empty() {
      <ul class="rank" aria-label="Taxis that are waiting">
        for guest in @awaited { <Cab guest={guest}/> }
      </ul>
    }
  </div>
}

view Cab(guest: Guest) {
  <li class="cab">
    <svg viewBox="0 0 64 30" role="img" aria-label="{guest.called}’s taxi">
      <path d="M1 26V13L13 11L19 3H43L50 11L63 13V26ZM26 0H36V3H26Z" fill="#f2c14e"/>
      <path d="M17 10L21 5H41L45 10Z" fill="#27306b"/>
      <path class="wheels" d="M12 26.5h.1M52 26.5h.1"/>
      <text x="32" y="21.5">{guest.called}</text>
    </svg>
  </li>
}

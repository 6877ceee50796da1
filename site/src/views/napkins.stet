// The pile of requests.
import ../game
import ../learning
import ../story/requests { Request, waiting }
import ./figure { Portrait }

pub view Napkins() {
  live pile = waiting(game.night, learning.notebook)

  <section class="requests" aria-label="Requests">
    <h2>"Requests " <small>{@pile.size}</small></h2>
    if @pile.is_empty() {
      <p class="none">"Nobody is asking for anything just now."</p>
    }
    <ul tabindex="0" aria-label="Requests, newest first">
      for request in @pile key request.words { <Napkin request={request}/> }
    </ul>
  </section>
}

view Napkin(request: Request) {
  // Each guest has their own paper and slant, which stay put as the pile changes.
  <li class="napkin paper-{Int(request.guest) % 3}" class.plea={request.is_warning()}>
    <q>{request.words}</q>
    <span class="signature"><Portrait guest={request.guest}/>{request.guest.called}</span>
  </li>
}

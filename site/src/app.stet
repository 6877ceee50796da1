import ./rules/guests { Guest }
import ./views/figure { Figure }
import ./views/looks { look_of }
import ./views/room

view Page() {
  <svg viewBox="0 0 960 460" role="img" aria-label="The hall">
    <room.Walls darkness={0.0}/>
    <room.DanceFloor beat={0} playing="#c9a2ff" incoming="#c9a2ff"/>
    for guest in Guest.all {
      <g class="guest" transform="translate({90 + Int(guest) * 60} 360)">
        <Figure look={look_of(guest)}/>
      </g>
    }
  </svg>
}

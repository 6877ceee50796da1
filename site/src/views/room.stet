// The parts of the hall that aren't guests.
import ./figure { Figure }
import ./looks

// The picture's size, in the units that everything in the hall is placed by. hall.css has the same
// two numbers, since it needs them outside the hall too.
pub const picture_width = 960
pub const picture_height = 460

// These place what lies over the picture and isn't part of it, such as a button or a bubble.
pub fn percent_across(x: Int) -> F64 { F64(x) / (F64(picture_width) / 100.0) }
pub fn percent_down(y: Int) -> F64 { F64(y) / (F64(picture_height) / 100.0) }

// The aisle runs down the middle of the dance floor.
pub const aisle_x = picture_width / 2

// The middle of each window, in the order that talkers take them. test/speech.mjs reads this line.
pub const window_xs = [480, 235, 725]

// The walls run far past the picture's edges, to fill a space of any shape.
pub view Walls(darkness: F64) {
  <rect x="-1000" y="-600" width="2960" height="790" fill="#3b2147"/>
  <rect x="-1000" y="150" width="2960" height="40" fill="#311a3c"/>
  <rect x="-1000" y="190" width="2960" height="900" fill="#4a2d4c"/>
  <path d="M-1000 150H1960M-1000 190H1960" stroke="#58366a" stroke-width="3"/>
  <defs>
    <linearGradient id="dusk" x2="0" y2="1">
      <stop stop-color="#4a4a9c"/>
      <stop offset="0.6" stop-color="#d9709a"/>
      <stop offset="1" stop-color="#ffb86b"/>
    </linearGradient>
  </defs>
  for x in window_xs { <Arch x={x} darkness={darkness}/> }

  // The moon rises in the last window.
  <circle
    cx={window_xs[2] + 23}
    cy={150.0 - 70.0 * darkness}
    r="10"
    fill="#fff3cf"
    opacity={darkness}
  />
  <StringLights/>
  <Newlyweds/>
  <Presents/>
  for x in [357, 603] { <MirrorBall x={x}/> }
}

view Arch(x: Int, darkness: F64) {
  outline = "M-58 190V100A58 58 0 0 1 58 100V190Z"

  <g transform="translate({x} 0)">
    <path d={outline} fill="url(#dusk)"/>
    <g opacity={darkness}>
      <path d={outline} fill="#101642"/>
      <path
        class="stars"
        d="M-36 92h.1M-14 66h.1M-22 120h.1M14 84h.1M40 112h.1M-44 134h.1M12 128h.1"
      />
    </g>
    <path d="M-58 190V168Q-30 152 0 166T58 160V190Z" fill="#1b1533"/>
    <path d="{outline}M0 42V190M-58 102H58" fill="none" stroke="#6f4a80" stroke-width="4"/>
    <path
      d="M-74 34H-34Q-40 100-66 128L-58 192H-76ZM74 34H34Q40 100 66 128L58 192H76Z"
      fill="#7d2f5a"
    />
    <path d="M-82 34H82" stroke="#d9a95b" stroke-width="4" stroke-linecap="round"/>
  </g>
}

view StringLights() {
  for swag in -4..8 {
    <g transform="translate({swag * 245 - 10} 2)">
      <path d="M0 0Q122 44 245 0" fill="none" stroke="#1d1024" stroke-width="1.5"/>
      <path class="bulbs halo" d="M0 4Q122 48 245 4"/>
      <path class="bulbs" d="M0 4Q122 48 245 4"/>
    </g>
  }
}

view MirrorBall(x: Int) {
  <g transform="translate({x} 72)">
    <path d="M0-50V0" stroke="#1d1024" stroke-width="1.5"/>
    <circle r="15" fill="#cfc3e6"/>
    <path
      d="M0-15V15M0-15Q-16 0 0 15Q16 0 0-15M-15 0H15M-13-8H13M-13 8H13"
      fill="none"
      stroke="#6f5a92"
    />
    <path class="glint" d="M-7-17l2 7l7 2l-7 2l-2 7l-2-7l-7-2l7-2Z"/>
  </g>
}

view Newlyweds() {
  <text class="sign" x="80" y="88">"Nell & Idris"</text>
  <g transform="translate(44 198) scale(0.95)"><Figure look={looks.bride} mood={:giddy}/></g>
  <g transform="translate(74 198) scale(0.95)"><Figure look={looks.groom} mood={:tender}/></g>
  <g transform="translate(122 198)">
    <path d="M-22-24H22L25 0H-25Z" fill="#d9c7dc"/>
    <path d="M-16-24V-36H-11V-47H-6V-57H6V-47H11V-36H16V-24Z" fill="#fff6ea"/>
    <path d="M-16-35H16M-11-46H11M-6-56H6" stroke="#f08bb0" stroke-width="2.5"/>
  </g>
}

view Presents() {
  <text class="sign" x="882" y="88">"just married"</text>
  <g transform="translate(882 198)">
    <path d="M-46-24H46L49 0H-49Z" fill="#d9c7dc"/>
    <path d="M-38-24v-22h26v22Z" fill="#52b7b0"/>
    <path d="M-8-24v-34h22v34Z" fill="#e0538a"/>
    <path d="M18-24v-15h22v15Z" fill="#e9b949"/>
    <path
      d="M-25-24v-22M3-24v-34l-6-6m6 6l6-6M29-24v-15"
      stroke="#fff6ea"
      stroke-width="3"
      fill="none"
    />
  </g>
}

const tile_rows = 4
const tile_columns = 8

// A corner of a tile. The floor widens toward the viewer.
fn corner(row: Int, column: Int) -> Text {
  "{aisle_x + (column - tile_columns / 2) * (54 + row * 5)},{226 + row * (44 + row * 3)}"
}

// The tiles light up in the colors of the records that can be heard.
pub view DanceFloor(beat: Int, playing: Literal, incoming: Literal) {
  <polygon
    points="{corner(0, 0)} {corner(0, tile_columns)} {corner(tile_rows, tile_columns)} {corner(tile_rows, 0)}"
    fill="#2d1a36"
    stroke="#a67c45"
    stroke-width="8"
    paint-order="stroke"
    stroke-linejoin="round"
  />
  for row in 0..tile_rows {
    for column in 0..tile_columns {
      <polygon
        class="tile"
        class.lit={(row * 2 + column + beat) % 4 == 0}
        points="{corner(row, column)} {corner(row, column + 1)} {corner(row + 1, column + 1)} {corner(row + 1, column)}"
        fill={if (row + column) % 2 == 0 { playing } else { incoming }}
      />
    }
  }
}

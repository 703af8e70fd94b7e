// The scenery: the crowd, the mound of clay with its ring, the roof's curtain and the referee.
import math { tau }
import ../rules/bout { Side }
import ../rules/ring
import ./space { Point, floor_squash, path_through }

const mound_half_width = 290.0
const mound_height = 50.0
const bale_count = 20

pub view Hall() {
  <defs>
    <radialGradient id="lamplight">
      <stop offset="0" stop-color="#f3d9a6"/>
      <stop offset="1" stop-color="#d5a76c"/>
    </radialGradient>
    <radialGradient id="gloom" gradientUnits="userSpaceOnUse" cx="0" cy="0" r="620">
      <stop offset="0.3" stop-color="#17121f" stop-opacity="0.42"/>
      <stop offset="1" stop-color="#17121f" stop-opacity="0.93"/>
    </radialGradient>
  </defs>
  <Crowd/>
  <rect x="-2000" y="-1000" width="4000" height="2000" fill="url(#gloom)"/>
  <Mound/>
  <Ring/>
  <Curtain/>
}

view Crowd() {
  for row in -5..=4 {
    for seat in -10..=10 {
      x = F64(seat) * 62.0 + F64(row % 2) * 31.0
      y = F64(row) * 52.0 + 14.0
      if x.abs() > 350.0 or y < -140.0 {
        <Spectator x={x} y={y} number={((row + 9) * 37 + (seat + 12) * (seat + 12) * 5) % 97}/>
      }
    }
  }
}

// `number` picks his clothes and his hair, and shifts him a little on his cushion.
view Spectator(x: F64, y: F64, number: Int) {
  <g transform="translate({x + F64(number % 9) - 4.0} {y + F64(number % 7) - 3.0})">
    <rect class="cushion" x="-24" y="-8" width="48" height="18" rx="5"/>
    <path class="coat-{number % 5}" d="M -19 3 q -2 -31 19 -32 q 21 1 19 32 q -19 6 -38 0"/>
    <circle class="hair" class.gray={number % 6 == 0} cy="-37" r="10.5"/>
    <ellipse class="face" cx={-x / 160.0} cy="-33.5" rx="8.5" ry="7.5"/>
  </g>
}

view Mound() {
  live top = mound_half_width
  live foot = mound_half_width + 32.0
  live sides = path_through([
    Point { x: -@top, y: -@top },
    Point { x: -@foot, y: -@foot, z: -mound_height },
    Point { x: -@foot, y: @top + 10.0, z: -mound_height },
    Point { x: @foot, y: @top + 10.0, z: -mound_height },
    Point { x: @foot, y: -@foot, z: -mound_height },
    Point { x: @top, y: -@top },
  ])

  <path class="mound-side" d="{@sides} Z"/>
  <g transform="scale(1 {floor_squash})">
    <rect class="mound-top" x={-@top} y={-@top} width={@top * 2.0} height={@top * 2.0} rx="8"/>
  </g>
}

// A foot is out once its middle is past the outer edge of the bales.
view Ring() {
  live radius = space.centimeters(ring.radius)
  live bale_radius = @radius - 5.5
  live bale = tau * @bale_radius / F64(bale_count)

  <g transform="scale(1 {floor_squash})">
    <circle class="brushed-sand" r={@radius + 13.0}/>
    <circle r={@radius} fill="url(#lamplight)"/>
    <path class="start-lines" d="M -35 -45 v 90 M 35 -45 v 90"/>
    <circle class="straw-shadow" cy="4" r={@bale_radius}/>
    <circle class="straw" r={@bale_radius} stroke-dasharray="{@bale - 2.0} 2"/>
    <circle class="straw-ties" r={@bale_radius} stroke-dasharray="1.5 {@bale / 5.0 - 1.5}"/>
  </g>
}

view Curtain() {
  <rect class="curtain" x="-2000" y="-1000" width="4000" height="716"/>
  for swag in -6..6 {
    <path class="curtain swag" d="M {swag * 150} -286 q 75 36 150 0"/>
  }
}

// He points his fan to the winner's side, and holds it level before him until there is one.
pub view Referee(winner: Side?) {
  live turn = match winner {
    some(:east) => -80
    some(:west) => 80
    none => 0
  }

  <g class="referee" transform="translate(0 -150) scale(0.92)">
    <ellipse class="shadow" rx="34" ry="14"/>
    <path class="tabi" d="M -19 1 h 10 M 9 1 h 10"/>
    <path class="robe" d="M -13 -58 L -27 -3 h 23 l 4 -24 l 4 24 h 23 L 13 -58 Z"/>
    <path
      class="robe"
      d="M -14 -94 q -18 6 -24 44 l 20 4 l 4 -10 h 28 l 4 10 l 20 -4 q -6 -38 -24 -44 Z"
    />
    <path class="trim" d="M -8 -94 l 8 16 l 8 -16 M -14 -58 h 28"/>
    <circle class="skin" cy="-104" r="12"/>
    <path class="hat" d="M -12 -107 q -1 -13 7 -25 q 9 -1 13 9 q 4 8 4 16 q -12 -6 -24 0"/>
    <path class="eyes" d="M -7 -103 h 4 M 3 -103 h 4 M -2 -97 h 4"/>
    <g class="fan" style.translate="{@turn * 3 / 8}px -56px" style.rotate="{@turn}deg">
      <path
        class="lacquer"
        d="M 0 -8 c -17 0 -15 -11 -10 -14 c -7 -17 27 -17 20 0 c 5 3 7 14 -10 14"
      />
      <path class="trim" d="M 0 2 v -32"/>
      <circle class="skin" r="5"/>
    </g>
  </g>
}

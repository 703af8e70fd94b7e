// The marks that explain what's going on: where each man's weight is, and where the player is
// sending his.
import ../rules/aim { Urge }
import ../rules/bout { Bout }
import ../rules/vector { Vector }
import ../rules/wrestler { Wrestler }
import ./frame { pointer_height }
import ./space { Point, centimeters, floor_squash, path_through }

// The ring is the ground that his soles cover, and the dot is under his weight.
pub view Balance(man: Wrestler) {
  live base = Point.on_floor(man.stance.feet.middle())
  live weight = Point.on_floor(man.position)
  live radius = centimeters(wrestler.base_radius)

  <g class="balance {man.poise().name}">
    <ellipse transform="translate({@base.drawn()})" rx={@radius} ry={@radius * floor_squash}/>
    <path d={path_through([@base, @weight])}/>
    <ellipse class="weight" transform="translate({@weight.drawn()})" rx="8" ry="5"/>
  </g>
}

// A line from the player's belly to as far as he's leaning, with a word for what that does.
pub view Tether(bout: Bout, lean: Vector) {
  live urge = Urge.of(lean, bout)
  live from = Point.on_floor(bout.east.position).at_height(pointer_height)
  live to = @from + Point.on_floor(lean.scaled(aim.full_reach))

  <g class="tether {@urge.name}">
    <path class="halo" d={path_through([@from, @to])}/>
    <path d={path_through([@from, @to])}/>
    <g transform="translate({@to.drawn()})">
      <circle r="6"/>
      <text y="-13">{@urge.word}</text>
    </g>
  </g>
}

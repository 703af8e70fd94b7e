// The marks that explain what's going on: where each man's weight is, and where the player is
// sending his.
import ../rules/aim { Urge }
import ../rules/balance
import ../rules/bout { Bout, Side }
import ../rules/feet { Hand }
import ../rules/vector { Vector }
import ../rules/wrestler { Poise, Wrestler }
import ./frame { pointer_height }
import ./pose
import ./space { Point, centimeters, floor_squash, path_through }

// The ring is the ground that his soles cover, and the dot is under his weight.
pub view Balance(man: Wrestler, poise: Poise) {
  live base = Point.on_floor(man.stance.feet.middle())
  live weight = Point.on_floor(man.position)
  live radius = centimeters(wrestler.base_radius)

  <g class="balance {poise.name}">
    <ellipse transform="translate({@base.drawn()})" rx={@radius} ry={@radius * floor_squash}/>
    <path d={path_through([@base, @weight])}/>
    <ellipse class="weight" transform="translate({@weight.drawn()})" rx="8" ry="5"/>
  </g>
}

// A line from the player's belly to as far as he's leaning, with a word for what that does.
pub view Tether(bout: Bout, lean: Vector) {
  live urge = Urge.of(lean, bout)
  live from = Point.on_floor(bout.east.position).at_height(pointer_height)
  live to = @from + Point.on_floor(lean.scaled(aim.full_reach))

  <g class="tether {@urge.name}">
    <path class="halo" d={path_through([@from, @to])}/>
    <path d={path_through([@from, @to])}/>
    <g transform="translate({@to.drawn()})">
      <circle r="6"/>
      <text y="-13">{@urge.word}</text>
    </g>
  </g>
}

// A plumb line from his weight, and an arrow from his feet to where he needed them. When he's
// behind the other man, that place is often behind his feet, so the words go below those.
pub view Sway(bout: Bout, side: Side, is_behind: Bool) {
  live man = bout.man(side)
  live base = Point.on_floor(@man.stance.feet.middle())
  live needed = @base + Point.on_floor(balance.sway(bout, side))
  live belly = pose.torso_of(@man).belly
  live front_foot =
    Point.on_floor(Vector { y: max(@man.stance.feet.left.y, @man.stance.feet.right.y) })
  live drop = if is_behind { max((@front_foot - @needed).screen_y(), 0.0) + 4.0 } else { 0.0 }

  <g class="sway">
    <path class="plumb" d={path_through([@belly, @belly.at_height(0.0)])}/>
    <circle transform="translate({@belly.drawn()})" r="5"/>
    if not balance.sway(bout, side).is_within(wrestler.base_radius) and not @man.is_falling() {
      <path class="plumb" d={path_through([@base, @needed])}/>
      <g transform="translate({@needed.drawn()})">
        <path class="cross" d="M -7 -4 l 14 8 M -7 4 l 14 -8"/>
        <text y={9.0 + @drop} dy="1em">"Feet needed here"</text>
      </g>
    }
  </g>
}

// Rings on the clay where a beaten man stepped out or touched down.
pub view Fault(man: Wrestler) {
  for foot in Hand.all {
    if man.stance.feet.is_out(foot) {
      <Ripple place={man.stance.feet.place(foot)} radius={20.0}/>
    }
  }
  if man.has_touched_down() { <Ripple place={man.position} radius={70.0}/> }
}

view Ripple(place: Vector, radius: F64) {
  <g transform="translate({Point.on_floor(place).drawn()})">
    <ellipse class="fault" rx={radius} ry={radius * floor_squash}/>
  </g>
}

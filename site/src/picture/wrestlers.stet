// Draws the two wrestlers.
import ../rules/bout { Side }
import ../rules/roster { Rikishi }
import ../rules/vector { Vector, whole }
import ../rules/wrestler { Intent, Poise, Wrestler }
import ./figure { Part }
import ./space { Point }

// The man on the side `faded` is drawn last and in one piece, so that the other shows through him.
pub view Wrestlers(
  east: Wrestler,
  west: Wrestler,
  poises: (Poise, Poise),
  thrust: F64,
  rival: Rikishi,
  faded: Side?,
) {
  live parts = figure.parts_of(east, west, poises, thrust)

  <Shadow man={east}/>
  <Shadow man={west}/>
  for i, part in @parts if faded != part.side key i {
    <BodyPart part={part} owner={owner_of(part, rival)}/>
  }
  if faded is some(side) {
    <g class="faded">
      for i, part in @parts if part.side == side key i {
        <BodyPart part={part} owner={owner_of(part, rival)}/>
      }
    </g>
  }
}

fn owner_of(part: Part, rival: Rikishi) -> Rikishi {
  if part.side == :east { roster.player } else { rival }
}

pub view Champion(who: Rikishi) {
  live man = standing(who)

  <Shadow man={@man}/>
  for i, part in figure.parts_alone(@man) key i { <BodyPart part={part} owner={who}/> }
}

// He has come up out of his crouch in the middle of the ring, and faces the camera.
fn standing(who: Rikishi) -> Wrestler {
  front = Vector { y: whole }
  var man = Wrestler(roster.build_of(who), Vector {}, front)
  for _ in 0..30 {
    man = man.next(Intent {}, front, Vector {}, is_touching: false)
  }

  man
}

view Shadow(man: Wrestler) {
  <ellipse
    class="shadow"
    transform="translate({Point.on_floor(man.position).drawn()})"
    rx="50"
    ry="27"
  />
}

// Each layer is drawn for the whole part before the next, so that its lines merge into one shape
// with one outline.
view BodyPart(part: Part, owner: Rikishi) {
  <g class="part colors-{owner.name}">
    <g class="ink">
      for i, flesh in part.flesh key i { <path d={flesh.path} stroke-width={flesh.width + 3.6}/> }
    </g>
    <g class="shade">
      for i, flesh in part.flesh key i { <path d={flesh.path} stroke-width={flesh.width}/> }
    </g>
    <g class="light" transform="translate(-0.8 -2)">
      for i, flesh in part.flesh key i { <path d={flesh.path} stroke-width={flesh.width - 4.4}/> }
    </g>
    for i, detail in part.details key i { <path class={detail.paint.name} d={detail.path}/> }
  </g>
}

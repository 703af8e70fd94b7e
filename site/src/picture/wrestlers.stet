// Draws the two wrestlers.
import ../rules/roster { Rikishi }
import ../rules/wrestler { Wrestler }
import ./figure { Part }
import ./space { Point }

pub view Wrestlers(east: Wrestler, west: Wrestler, rival: Rikishi) {
  <Shadow man={east}/>
  <Shadow man={west}/>
  for i, part in figure.parts_of(east, west) key i {
    <BodyPart part={part} owner={if part.side == :east { roster.player } else { rival }}/>
  }
}

view Shadow(man: Wrestler) {
  <ellipse
    class="shadow"
    transform="translate({Point.on_floor(man.position).drawn()})"
    rx="50"
    ry="27"
  />
}

// Each layer is drawn for the whole part before the next, so that its lines merge into one shape
// with one outline.
view BodyPart(part: Part, owner: Rikishi) {
  <g class="part colors-{owner.name}">
    <g class="ink">
      for i, flesh in part.flesh key i { <path d={flesh.path} stroke-width={flesh.width + 3.6}/> }
    </g>
    <g class="shade">
      for i, flesh in part.flesh key i { <path d={flesh.path} stroke-width={flesh.width}/> }
    </g>
    <g class="light" transform="translate(-0.8 -2)">
      for i, flesh in part.flesh key i { <path d={flesh.path} stroke-width={flesh.width - 4.4}/> }
    </g>
    for i, detail in part.details key i { <path class={detail.paint.name} d={detail.path}/> }
  </g>
}

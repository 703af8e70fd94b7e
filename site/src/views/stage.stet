// The picture of the ring, and the calls that are shown over it.
import ../controls
import ../picture/frame
import ../picture/hall { Hall, Referee }
import ../picture/markers { Balance, Tether }
import ../picture/wrestlers { Wrestlers }
import ../ringside
import ../rules/bout { Side }
import ./meters { Meters }

pub view Stage() {
  live bout = ringside.shown
  live winner: Side? = if @bout.verdict() is some(:won(side)) { side } else { none }

  <div class="stage">
    <svg
      viewBox="{frame.left} {frame.top} {frame.width} {frame.height}"
      role="img"
      aria-label="The ring"
      on.pointerdown={controls.press(event)}
      on.pointermove={controls.follow(event)}
      on.pointerup={controls.lift(event)}
      on.pointercancel={controls.lift(event)}
    >
      <Hall/>
      <Referee winner={@winner}/>
      <Balance man={@bout.east}/>
      <Balance man={@bout.west}/>
      <Wrestlers east={@bout.east} west={@bout.west} rival={ringside.opponent}/>
      if ringside.phase != :decided {
        <Tether bout={@bout} lean={controls.intent_at(@bout.east.position).lean}/>
      }
    </svg>
    <Meters bout={@bout}/>
    <div class="call" role="status"><Call/></div>
  </div>
}

view Call() {
  match ringside.phase {
    :waiting => {}
    :crouching => <p>"Ready…"</p>
    :fighting => if ringside.shown.tick() < 50 { <p>"Hakkeyoi!"</p> }
    :paused => <p>"Paused"</p>
    :decided => match ringside.film.verdict() {
      some(:won(:east)) => <p>"You win"</p>
      some(:won(:west)) => <p>"You lose"</p>
      else => <p>"A tie"</p>
    }
  }
}

// The picture of the ring, and the calls that are shown over it.
import ../controls
import ../picture/figure
import ../picture/frame
import ../picture/hall { Hall, Referee }
import ../picture/markers { Balance, Fault, Sway, Tether }
import ../picture/pose
import ../picture/space { Point }
import ../picture/wrestlers { Wrestlers }
import ../replay
import ../contest { Contest }
import ../ringside
import ../rules/bout { Bout, Side }
import ../rules/marking { poise_in_replay }
import ../rules/wrestler { Poise }
import ./meters { Meters }

const replay_zoom = 1.35

pub view Stage(contest: Contest) {
  live shown = if ringside.phase == :reviewing {
    contest.film.frames[replay.playhead]
  } else {
    contest.film.now()
  }

  live poises = (poise_of(contest, @shown, :east), poise_of(contest, @shown, :west))

  <div class="stage">
    // The hall has a layer of its own, so that the crowd isn't painted again for every frame.
    <svg class="backdrop" viewBox={frame.view_box} aria-hidden="true">
      <Camera bout={@shown}><Hall/></Camera>
    </svg>
    <svg
      viewBox={frame.view_box}
      role="img"
      aria-label="The ring"
      on.pointerdown={controls.press(event)}
      on.pointermove={controls.follow(event)}
      on.pointerup={controls.lift(event)}
      on.pointercancel={controls.lift(event)}
    >
      <Scene contest={contest} bout={@shown} poises={@poises}/>
    </svg>
    <Meters bout={@shown} poises={@poises} rival={contest.card.opponent}/>
    <div class="call" role="status"><Call contest={contest}/></div>
  </div>
}

fn poise_of(contest: Contest, bout: Bout, side: Side) -> Poise {
  match contest.finish {
    some(finish) if ringside.phase == :reviewing => poise_in_replay(finish, bout, side)
    else => bout.man(side).poise()
  }
}

view Scene(contest: Contest, bout: Bout, poises: (Poise, Poise)) {
  live is_replay = ringside.phase == :reviewing
  live winner: Side? = if bout.verdict() is some(:won(side)) { side } else { none }

  // A replay is about the beaten man, so the other mustn't hide him.
  live in_the_way: Side? = match contest.finish?.beaten {
    some(side) if @is_replay and figure.hides(bout.man(side.other()), bout.man(side)) =>
      side.other()
    else => none
  }

  <Camera bout={bout}>
    // The replay's close view has no room for him.
    if not @is_replay { <Referee winner={@winner}/> }
    for side in Side.all {
      <Fault man={bout.man(side)}/>
      if not @is_replay {
        <Balance man={bout.man(side)} poise={poise_of(contest, bout, side)}/>
      }
    }
    <Wrestlers
      east={bout.east}
      west={bout.west}
      poises={poises}
      thrust={pose.thrust_at(contest.film, bout.tick())}
      rival={contest.card.opponent}
      faded={@in_the_way}
    />
    if contest.finish is some(finish) {
      if @is_replay and bout.verdict() is none {
        <Balance man={bout.man(finish.beaten)} poise={poise_of(contest, bout, finish.beaten)}/>
        <Sway bout={bout} side={finish.beaten} is_behind={@in_the_way is not none}/>
      }
    } else {
      <Tether bout={bout} lean={controls.intent_at(bout.east.position).lean}/>
    }
  </Camera>
}

// A replay closes in on the two men, and follows them.
view Camera(bout: Bout, children: view()) {
  live is_close = ringside.phase == :reviewing
  live middle = Point.on_floor(bout.east.position.plus(bout.west.position)) / 2.0
  live zoom = if @is_close { replay_zoom } else { 1.0 }
  live shift = if @is_close { @middle * -replay_zoom } else { Point {} }

  <g
    class="camera"
    class.close={@is_close}
    style.scale={@zoom}
    style.translate="{@shift.x}px {@shift.screen_y()}px"
  >
    children()
  </g>
}

view Call(contest: Contest) {
  match ringside.phase {
    :waiting => <small>"Put him out of the ring, or down on the clay"</small>
    :crouching => <p>"Ready…"</p>
    :fighting => if contest.film.now().tick() < 50 { <p>"Hakkeyoi!"</p> }
    :paused => <p>"Paused"</p>
    :decided => match contest.film.verdict() {
      some(:won(:east)) => <p>"You win"</p>
      some(:won(:west)) => <p>"You lose"</p>
      else => <p>"A tie"</p>
    }
    :reviewing => if contest.finish?.moment() == replay.playhead {
      <p>"Balance lost"</p>
    } else {
      <small>"Replay"</small>
    }
  }
}

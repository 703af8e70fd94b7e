// Wrestlers who follow a script, for other tests to use.
import random
import ./aim
import ./bout { Bout, Side }
import ./feet { Hand }
import ./film { Film }
import ./finish { Finish }
import ./habits { Reading }
import ./ring { cm }
import ./rival { Opening, Plan, Rival }
import ./roster { Rikishi }
import ./stance { Build }
import ./vector { Vector }
import ./wrestler { Intent }

pub const average = Build { mass: 150 }

pub type Script =
  | stand
  | push(effort: Int, is_sinking: Bool)
  // He leans the way that he first faced, wherever the other man goes, as with one arrow key held.
  | go_straight(effort: Int, is_sinking: Bool)
  | back_away
  // He leans forward with this effort, and as hard as he can to his right.
  | swerve(effort: Int, is_sinking: Bool)
  // He pushes with this effort, and steps to the side at this tick.
  | sidestep(effort: Int, at: Int)
  // He holds keys that are drawn from this seed, and changes them every 0.5 to 3 seconds.
  | random_keys(seed: Size)

pub const charge: Script = :push(1000, true)

pub fn Script.intent(self, bout: Bout, side: Side) -> Intent {
  ahead = bout.man(side.other()).position.minus(bout.man(side).position).direction()
  match self {
    :stand => Intent {}
    :push(effort, is_sinking) => Intent { lean: ahead.scaled(effort), is_sinking }
    :go_straight(effort, is_sinking) => Intent {
      lean: Vector { x: if side == :east { effort } else { -effort } },
      is_sinking,
    }
    :back_away => Intent { lean: ahead.scaled(-600) }
    :swerve(effort, is_sinking) => Intent {
      lean: ahead.scaled(effort).plus(ahead.turned_right()),
      is_sinking,
    }
    :sidestep(effort, at) => {
      if bout.tick() < at {
        return Intent { lean: ahead.scaled(effort), is_sinking: true }
      }

      Intent { lean: if bout.tick() < at + 60 { ahead.turned_right() } else { Vector {} } }
    }
    :random_keys(seed) => {
      var rng = random.new(u64(seed * 1000 + bout.tick() / (40 + seed % 211)))
      way = Vector { x: [-1000, 0, 1000, 1000][rng.below(4)], y: [-1000, 0, 1000][rng.below(3)] }
      Intent {
        lean: way.direction().scaled([620, 1000][rng.below(2)]),
        is_sinking: rng.below(2) == 0,
      }
    }
  }
}

pub fn play(east: Script, west: Script) -> Film {
  var film = Film(average, average)
  while film.verdict() is none {
    film.advance(east.intent(film.now(), :east), west.intent(film.now(), :west))
  }

  film
}

pub fn ending(east: Script, west: Script) -> Bout { play(east, west).now() }

pub fn finish_of(east: Script, west: Script) -> Finish {
  Finish.of(play(east, west)) else panic("the bout was played to its end")
}

// Iwakabe is let through at speed by Kaminari, when both fight in their usual way.
pub fn run_over_edge() -> Film {
  rival.fight(
    Film(roster.build_of(:iwakabe), roster.build_of(:kaminari)),
    roster.style_of(:iwakabe).usual_plan,
    roster.style_of(:kaminari).usual_plan,
  )
}

pub fn against_rival(east: Script, plan: Plan, build: Build = average) -> Film {
  var film = Film(average, build), rival = Rival(plan)
  while film.verdict() is none {
    film.advance(east.intent(film.now(), :east), rival.decide(film, :west))
  }

  film
}

// Any rival, with a plan that he could make from anything that he might believe.
pub fn drawn_rival(seed: Size) -> (Plan, Build) {
  var rng = random.new(u64(seed))
  rikishi = Rikishi.all[1 + rng.below(7)]
  reading = Reading {
    bouts: 1,
    opening: Opening.all.get(rng.below(4)),
    leans_hard: rng.below(2) == 0,
    gives_way: rng.below(2) == 0,
    keeps_away: rng.below(2) == 0,
  }

  (roster.style_of(rikishi).plan(reading, rng.below(2000)), roster.build_of(rikishi))
}

pub fn drawn_bout(seed: Size) -> Film {
  (plan, build) = drawn_rival(seed)
  against_rival(:random_keys(seed), plan, build: build)
}

// He never sinks, and points 90 cm to one side of the line to where his rival was 22 ticks ago. He
// shifts that point toward the middle, by six tenths of his own distance from there.
pub fn circling(hand: Hand, plan: Plan, build: Build) -> Film {
  var film = Film(average, build), rival = Rival(plan)
  while film.verdict() is none {
    me = film.now().east.position
    right = film.glimpse(:west, 22).position.minus(me).direction().turned_right()
    aside = right.scaled(if hand == :right { 90 * cm } else { -90 * cm })
    target = me.plus(aside).minus(me.scaled(600))
    film.advance(Intent { lean: aim.lean_toward(target, me) }, rival.decide(film, :west))
  }

  film
}

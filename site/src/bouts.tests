// The player's bouts as the rules play them, with no page, for other tests to use.
import ./card { Card }
import ./contest { Contest }
import ./pace
import ./rules/aim
import ./rules/basho { Basho }
import ./rules/bout { Bout }
import ./rules/film { Film }
import ./rules/vector { Vector }
import ./rules/wrestler { Intent }

pub fn played_out(card: Card, intent_in: fn(Bout) -> Intent) -> Film {
  var contest = Contest(card)
  while contest.finish is none { contest.advance(intent_in(contest.film.now())) }
  contest.film
}

fn next_card(basho: Basho) -> Card { Card.next_in(basho) else panic("it has another bout") }

// A new career, in which the player has touched nothing in this many bouts.
pub fn after_idle_bouts(count: Size) -> Basho {
  var basho = Basho()
  for _ in 0..count {
    basho.record(played_out(next_card(basho), _ => Intent {}))
    basho.play_rivals()
  }

  basho
}

// Day 1 of a new career, against Mochiyama. The player leans like this throughout, and presses F on
// these ticks.
pub fn pressing(presses: [Int], lean: Vector, is_sinking: Bool) -> Film {
  played_out(next_card(Basho()), bout => Intent {
    lean,
    is_sinking,
    asks_to_thrust: presses.has(bout.tick()),
  })
}

// He holds Space, and points 60 cm to the right of himself.
pub fn pushing_gently(presses: [Int]) -> Film {
  pressing(presses, aim.lean_toward(Vector { x: 600_000 }, Vector {}), true)
}

pub fn outcome(film: Film) -> Text {
  word = if film.verdict() is some(:won(:east)) { "won" } else { "lost" }
  "{word} at {pace.seconds_at(film.now().tick())} s"
}

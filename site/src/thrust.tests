// Thrusts, and bouts without any, as the rules play them.
import ./card { Card }
import ./contest { Contest }
import ./pace
import ./rules/basho { Basho }
import ./rules/bout { Bout, Side }
import ./rules/film { Film }
import ./rules/roster { Rikishi, build_of, style_of }
import ./rules/scripted { Script }
import ./rules/vector { Vector }
import ./rules/wrestler { Intent }

// Day 1 of a new career, against Mochiyama.
pub fn first_bout(intent_in: fn(Bout) -> Intent) -> Film {
  var contest = Contest(Card.next_in(Basho()) else panic("it has a first bout"))
  while contest.finish is none { contest.advance(intent_in(contest.film.now())) }
  contest.film
}

fn outcome(film: Film) -> Text {
  word = if film.verdict() is some(:won(:east)) { "won" } else { "lost" }
  "{word} at {pace.seconds_at(film.now().tick())} s"
}

test "without a thrust, the first bout ends when it did before there were thrusts" {
  expect outcome(first_bout(_ => Intent { lean: Vector { x: 1000 }, is_sinking: true }))
    == "won at 3.40 s"
  expect outcome(first_bout(_ => Intent { lean: Vector { x: 620 } })) == "won at 16.46 s"
  expect outcome(first_bout(_ => Intent {})) == "lost at 4.26 s"
}

// One number that depends on both men's place, push and breath on every tick, against every rival.
fn fingerprint(script: Script) -> Int {
  var hash = 0
  for rival in Rikishi.all[1..] {
    film = scripted.against_rival(script, style_of(rival).habit, build: build_of(rival))
    for bout in film.frames {
      for side in Side.all {
        man = bout.man(side)
        for n in [man.position.x, man.position.y, man.push.x, man.push.y, man.stance.breath] {
          hash = (hash * 31 + n).floor_mod(1_000_000_007)
        }
      }
    }
  }

  hash
}

test "without a thrust, every tick of these 42 bouts is as it was before there were thrusts" {
  scripts: List<Script> = [
    :stand,
    scripted.charge,
    :push(400, true),
    :back_away,
    :swerve(600, false),
    :sidestep(800, 125),
  ]
  expect scripts.map(fingerprint)
    == [191308558, 828276221, 862982449, 630601006, 646046695, 334786035]
}

import ../bouts { pressing, pushing_gently }
import ../rules/roster { Rikishi, build_of }
import ../rules/scripted { Script, charge, play }
import ../rules/vector { Vector }
import ../rules/wrestler { Intent }

test "every tick of a push, a fall and a walk can be drawn" {
  other: Script = each(:stand, :sidestep(1000, 125), :back_away)
  arms = each(0.0, 0.5, 1.0)
  for bout in play(charge, other).frames {
    parts = parts_of(bout.east, bout.west, (bout.east.poise(), bout.west.poise()), arms)
    expect parts.all(part => part.nearness.is_finite())
    expect not parts.any(part => part.details.any(it => it.path.lower_ascii().contains("nan")))
  }
}

test "a wrestler's ankles are drawn over the feet that the rules judge" {
  man = play(charge, :stand).now().west
  hand = each(Hand.all)
  ankle = pose.leg_of(man, pose.torso_of(man), hand).end
  expect ankle.at_height(0.0) == Point.on_floor(man.stance.feet.place(hand))
}

test "a man who has touched down is drawn with his belly on the clay" {
  torso = pose.torso_of(play(charge, :sidestep(0, 0)).now().east)
  expect torso.belly.z.is_near(torso.radius, 0.01)
}

// A man who has come up out of his crouch, and faces this way.
fn standing(who: Rikishi, facing: Vector, is_sinking: Bool) -> Wrestler {
  var man = Wrestler(build_of(who), Vector {}, facing.direction())
  for _ in 0..30 {
    man = man.next(Intent { is_sinking }, facing, Vector {}, is_touching: false)
  }

  man
}

fn area_of(path: Str) -> F64 {
  numbers = path.words().list().filter_map(word => word.to_float())
  var twice = 0.0
  for i in 0..numbers.size by 2 {
    next = (i + 2) % numbers.size
    twice += numbers[i] * numbers[next + 1] - numbers[next] * numbers[i + 1]
  }

  twice.abs() / 2.0
}

// How much of his belly, as it's drawn, is the color of his belt.
fn belt_share(man: Wrestler) -> F64 {
  torso = pose.torso_of(man)
  details = trunk(:east, torso).details
  belt = details.filter(it => it.paint == :belt).sum(it => area_of(it.path))
  bare = details.filter(it => it.paint == :bare).sum(it => area_of(it.path))
  (belt - bare) / (3.14 * torso.radius * torso.radius)
}

test "a champion who faces the camera shows his belt" {
  expect belt_share(standing(:aozora, Vector { y: 1000 }, false)) > 0.2
}

test "every man shows his belt, whichever way he faces and however low he is" {
  facing = Vector { x: each(-1000, 0, 1000), y: each(-1000, 1, 400, 1000) }
  for who in Rikishi.all {
    expect belt_share(standing(who, facing, false)) > 0.2
    expect belt_share(standing(who, facing, true)) > 0.2
  }
}

// Whether a man hides one who's this many centimeters to his right and behind him.
fn hides_at(x: Int, y: Int) -> Bool {
  (build, facing) = (build_of(:aozora), Vector { x: 1000 })
  near = Wrestler(build, Vector { y: 1_000_000 }, facing)
  hides(near, Wrestler(build, near.position.plus(Vector { x, y: -y }.times(10_000)), facing))
}

test "a man hides one who's behind him, but not one who's beside him, before him or far off" {
  expect hides_at(0, 90) and hides_at(-64, 64) and hides_at(40, 200)
  expect not hides_at(90, 0) and not hides_at(-85, 30) and not hides_at(0, -90)
  expect not hides_at(120, 120) and not hides_at(0, 300)
}

test "the arms are out from the tick of a thrust until it's over, and then come back" {
  film = pushing_gently([125])
  expect [0, 124, 125, 165, 169, 173, 300].map(tick => pose.thrust_at(film, tick))
    == [0.0, 0.0, 1.0, 1.0, 0.5, 0.0, 0.0]
}

test "a thrust puts both arms out straight and level, from the crouch, in the open or in a clinch" {
  bout = pressing([], Vector { x: 400 }, true).frames[each(1, 30, 140)]
  (torso, other) = (pose.torso_of(bout.east), pose.torso_of(bout.west))
  hand = each(Hand.all)
  (out, usual) = (
    pose.arm_of(bout.east, torso, other, hand, 1.0),
    pose.arm_of(bout.east, torso, other, hand, 0.0),
  )

  expect (out.joint - out.root.toward(out.end, 0.5)).length() < 4.0
  expect out.end.x - out.root.x > 40.0 and (out.end.z - out.root.z).abs() < 10.0
  expect (out.end - usual.end).length() > 15.0
}

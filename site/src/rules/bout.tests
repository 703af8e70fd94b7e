import ./scripted { average, charge, ending, play }

test "a charge drives out a man who just stands there" {
  bout = ending(charge, :stand)
  expect bout.verdict() == some(:won(:east)) and bout.west.has_stepped_out()
}

test "the lower man wins a contest of pushing" {
  expect ending(:push(1000, false), charge).verdict() == some(:won(:west))
}

test "a sidestep drops a man who's pushing with all that he has" {
  bout = ending(charge, :sidestep(1000, each(0, 125, 250)))
  expect bout.verdict() == some(:won(:west)) and bout.east.has_touched_down()
}

test "a sidestep doesn't drop a man who's pushing with care" {
  expect not ending(:push(550, true), :sidestep(550, 125)).east.is_falling()
}

test "two men who back out on the same tick are tied" {
  expect ending(:back_away, :back_away).verdict() == some(:tied)
}

test "a bout in which nobody moves ends when their legs give out" {
  bout = ending(:stand, :stand)
  expect bout.verdict() == some(:tied) and bout.tick() > 3000
}

test "a man at the edge braces on the straw before he goes out" {
  frames = play(:push(600, true), :push(450, true)).frames
  expect frames.count(bout => bout.west.stance.feet.are_braced()) > 50
}

data Move { x: i8, y: i8, is_sinking: Bool, asks_to_thrust: Bool }

fn Move.intent(self, sign: Int) -> Intent {
  Intent {
    lean: Vector { x: @x, y: @y }.times(12 * sign),
    is_sinking: @is_sinking,
    asks_to_thrust: @asks_to_thrust,
  }
}

test "neither side has an advantage, whatever the two men do" (moves: List<(Move, Move)>) {
  heavy = Build { mass: 190, quickness: 80 }
  var bout = Bout(average, heavy), swapped = Bout(heavy, average)
  for (one, other) in moves {
    for _ in 0..25 {
      bout.advance(one.intent(1), other.intent(1))
      swapped.advance(other.intent(-1), one.intent(-1))
    }

    expect bout.east.position == swapped.west.position.reversed()
    expect bout.west.position == swapped.east.position.reversed()
    expect bout.tick() == swapped.tick()
  }
}

const east = Vector { x: whole }

// He weighs 1,470 newtons.
fn standing_at(x: Int) -> Stance {
  Stance {
    build: Build { mass: 150 },
    feet: Feet.around(Vector { x }, east, 24 * cm),
    facing: east,
  }
}

test "sinking and the straw add grip, and a lifted foot and lost breath take it away" {
  tall = standing_at(0)
  expect tall.grip() == 823
  expect Stance { ..tall, depth: whole }.grip() == 1146
  expect standing_at(-220 * cm).grip() == 1117
  expect Stance { ..tall, feet: Feet { ..tall.feet, footing: :stepping(:left, 5) } }.grip() == 699
  expect Stance { ..tall, breath: full_breath / 2 }.grip() == 823
  expect Stance { ..tall, breath: 0 }.grip() == 493
}

test "staying low burns breath, and standing tall gets it back" {
  var stance = Stance { ..standing_at(0), depth: whole }
  for _ in 0..100 { stance.breathe(Vector {}) }
  expect stance.breath == full_breath - 6400
  stance.depth = 0
  for _ in 0..10 { stance.breathe(Vector {}) }
  expect stance.breath == full_breath - 4800
}

test "holding out on the straw burns breath, even for a man who stands tall" {
  var stance = standing_at(-220 * cm)
  stance.breathe(Vector { x: stance.grip() })
  expect stance.breath == full_breath - 260
}

test "he twists when he leans across the other man, and not when he's just a little off line" {
  var stance = standing_at(0)
  for _ in 0..20 { stance.turn(east, Vector { x: 900, y: 400 }) }
  expect stance.twist == 0
  for _ in 0..20 { stance.turn(east, Vector { y: -900 }) }
  expect stance.twist == -whole
}

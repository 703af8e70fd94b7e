const east = Vector { x: whole }
const far_east = Vector { x: 5000 * cm }

fn standing_at(x: Int) -> Wrestler { Wrestler(Build { mass: 150 }, Vector { x }, east) }

// He's one tick older, and the other man is far off.
fn alone(man: Wrestler, intent: Intent, shove: Vector = Vector {}) -> Wrestler {
  man.next(intent, far_east, shove, is_touching: false)
}

// This waits until he no longer expects to be met.
fn settled_at(x: Int) -> Wrestler {
  var man = standing_at(x)
  for _ in 0..400 { man = alone(man, Intent {}) }
  man
}

test "left alone, he stands where he is" {
  man = settled_at(0)
  expect man.position.is_within(10 * cm) and man.lean().is_within(base_radius)
}

test "his feet follow his weight across the ring" (is_sinking: Bool) {
  var man = settled_at(-150 * cm)
  for _ in 0..250 {
    man = alone(man, Intent { lean: east.scaled(700), is_sinking })
    expect man.lean().is_within(40 * cm)
  }

  expect man.position.x > -50 * cm and not man.is_falling()
}

test "he walks out of the ring if he's led there" {
  var man = settled_at(150 * cm)
  for _ in 0..250 { man = alone(man, Intent { lean: east.scaled(500) }) }

  expect man.has_stepped_out() and not man.is_falling()
}

// Leans on a post for three seconds, and then goes on leaning after it's taken away.
fn falls_without_post(effort: Int) -> Bool {
  var man = standing_at(-150 * cm)
  for tick in 0..550 {
    squeeze = (man.position.x + 140 * cm) / 70 + man.velocity().x
    is_held = tick < 375 and man.position.x > -140 * cm
    contact = Vector { x: if is_held { -max(squeeze, 0) } else { 0 } }
    man = alone(man, Intent { lean: east.scaled(effort), is_sinking: true }, shove: contact)
    expect tick >= 375 or not man.is_falling()
  }

  man.has_touched_down()
}

test "a hard push needs something to lean on, and a gentle one doesn't" {
  expect falls_without_post(whole)
  expect not falls_without_post(550)
}

// Shoves him until he starts to fall.
fn toppled() -> Wrestler {
  var man = settled_at(0)
  while not man.is_falling() { man = alone(man, Intent {}, shove: Vector { x: 3000 }) }
  man
}

test "a fall takes 44 ticks, even if he's knocked back over his feet" {
  var man = toppled()
  for _ in 1..44 {
    expect man.is_falling() and not man.has_touched_down() and man.push == Vector {}
    man = alone(man, Intent { lean: east.reversed() }, shove: Vector { x: -60_000 })
  }

  expect man.has_touched_down()
}

test "the lean that his legs can bear shrinks from tick 2,000, and is gone by tick 4,000" {
  limits =
    [0, 2000, 2001, 3000, 4000].map(ticks => Wrestler { ..standing_at(0), ticks }.lean_limit())
  expect limits == [780_000, 780_000, 779_610, 390_000, 0]
}

const thrust = Intent { is_sinking: true, asks_to_thrust: true }

fn with_breath(breath: stance.Breath) -> Wrestler {
  man = standing_at(0)
  Wrestler { ..man, stance: Stance { ..man.stance, breath } }
}

test "a thrust needs a tenth of a breath, and then takes all that he has" {
  (short, enough) = (with_breath(9_999), with_breath(10_000))
  expect not short.can_thrust() and enough.can_thrust()
  expect alone(short, thrust) == alone(short, Intent { is_sinking: true })

  after = alone(enough, thrust)
  expect after.thrust_start == 0 and after.stance.breath == 0
}

test "a man who's falling can't thrust, and pays nothing for trying" {
  man = toppled()
  expect not man.can_thrust()
  expect alone(man, thrust) == alone(man, Intent {})
}

test "a thrust adds only to the part of a push that's toward the other man" {
  (man, lean) = (settled_at(0), Vector { x: 200, y: 200 })
  usual = man.wanted_push(lean)
  expect usual.x > 100 and usual.y > 100
  expect man.thrust_push(lean, far_east) == Vector { x: usual.x * 3 / 2, y: usual.y }
  expect man.thrust_push(lean, far_east.reversed()) == usual
}

// What happens where two bodies meet. They act as a spring, and only pass on the force and the
// momentum that feet have given them.
import ./ring { cm, mm }
import ./stance { Build }
import ./vector { Vector, blend, whole }
import ./wrestler { Wrestler }

const newtons_per_mm = 14

pub fn belly_radius(build: Build) -> Int { 30 * cm + build.mass * 4 * mm / 10 }

// His arms add to his reach, unless he has twisted away.
fn reach(man: Wrestler) -> Int {
  claim result < 55 * cm

  belly_radius(man.stance.build) + blend(11 * cm, 0, man.stance.twist.abs())
}

// How far the two are pressed into each other. It's negative while they're apart.
pub fn overlap(one: Wrestler, other: Wrestler) -> Int {
  claim if are_apart(one, other) { result < 0 }

  reach(one) + reach(other) - other.position.minus(one.position).length()
}

// Even the two largest men can't touch from this far.
pub spec fn are_apart(one: Wrestler, other: Wrestler) -> Bool {
  (x, y) = (other.position.x - one.position.x, other.position.y - one.position.y)
  x * x + y * y > (110 * cm) * (110 * cm)
}

// The force of `one` on `other`.
pub fn force(one: Wrestler, other: Wrestler) -> Vector {
  claim if are_apart(one, other) { result == Vector {} }

  squeeze = overlap(one, other) / mm
  if squeeze <= 0 { return Vector {} }

  ahead = other.position.minus(one.position).direction()
  closing = one.velocity().minus(other.velocity())
  cushion = closing.along(ahead) * min(squeeze, 50) * 18 / whole
  pressure = max(squeeze * newtons_per_mm + cushion, 0)

  // A twisted chest is like a door that's ajar, and turns the force to one side.
  across = ahead.turned_right()
  twist = (one.stance.twist + other.stance.twist).clamp(-whole, whole)
  shove = ahead.minus(across.scaled(twist)).direction().scaled(pressure)

  // While both are square on, their hold keeps them from sliding past each other.
  hold = blend(pressure / 4, 0, max(one.stance.twist.abs(), other.stance.twist.abs()))
  drag = across.scaled(closing.along(across) * 3 / 2).limited_to(hold)
  shove.plus(drag)
}

// The force comes only of how the two bodies meet, and not of the clock or of what a man wishes.
pub proof fn depends_only_on_bodies(
  one: Wrestler,
  other: Wrestler,
  like_one: Wrestler,
  like_other: Wrestler,
) {
  require are_same_body(one, like_one), are_same_body(other, like_other)
  claim force(one, other) == force(like_one, like_other)
}

spec fn are_same_body(one: Wrestler, another: Wrestler) -> Bool {
  one.position == another.position
    and one.momentum == another.momentum
    and one.stance.build.mass == another.stance.build.mass
    and one.stance.twist == another.stance.twist
}

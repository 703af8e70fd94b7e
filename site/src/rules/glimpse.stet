// What can be seen of a wrestler from across the ring. It's all that a rival is told about the
// other man, so he never learns where the pointer is, which key is held or how much breath is left.
import ./ring { cm }
import ./stance { sidestep_twist }
import ./vector { Vector }
import ./wrestler { Wrestler }

pub data Glimpse { position: Vector, velocity: Vector, lean: Vector, twist: Int, is_falling: Bool }

// Two men look alike if they match in place, speed, lean and twist, and in whether they're falling.
// This is the list of what a rival may know, so it's written out apart from Glimpse.
pub spec fn look_alike(one: Wrestler, another: Wrestler) -> Bool {
  one.position == another.position
    and speed_of(one) == speed_of(another)
    and footing_of(one) == footing_of(another)
    and one.stance.twist == another.stance.twist
    and (one.ticks_falling > 0) == (another.ticks_falling > 0)
}

spec fn speed_of(man: Wrestler) -> (Int, Int) {
  (man.momentum.x / man.stance.build.mass, man.momentum.y / man.stance.build.mass)
}

// The point between his feet, from which his lean is measured.
spec fn footing_of(man: Wrestler) -> (Int, Int) {
  feet = man.stance.feet
  ((feet.left.x + feet.right.x) / 2, (feet.left.y + feet.right.y) / 2)
}

// A glimpse holds nothing else, such as his breath.
pub proof fn shows_only_movement(one: Wrestler, another: Wrestler) {
  claim look_alike(one, another) == (Glimpse.of(one) == Glimpse.of(another))
}

pub fn Glimpse.of(man: Wrestler) -> Glimpse {
  Glimpse {
    position: man.position,
    velocity: man.velocity(),
    lean: man.lean(),
    twist: man.stance.twist,
    is_falling: man.is_falling(),
  }
}

// How far his weight is past his feet, in the direction of `place`.
pub fn Glimpse.lean_toward(self, place: Vector) -> Int {
  @lean.along(place.minus(@position).direction())
}

// This looks like a sidestep, but a rival's chest also turns as he follows a man round. Only
// `Wrestler.is_sidestepping` tells the two apart.
pub fn Glimpse.is_turned_aside(self) -> Bool { @twist.abs() > sidestep_twist }

// Two men who are closer than this have their hands on each other, or are about to.
pub fn Glimpse.can_reach(self, place: Vector) -> Bool { place.minus(@position).is_within(110 * cm) }

// In millimeters a second.
pub fn Glimpse.speed_toward(self, place: Vector) -> Int {
  @velocity.along(place.minus(@position).direction())
}

// Whether he's going round the man at `place`, or backing off. One who has only been thrown back
// leans forward to stop himself.
pub fn Glimpse.is_avoiding(self, place: Vector) -> Bool {
  @twist.abs() > 100
    or not @can_reach(place) and @speed_toward(place) < -200 and @lean_toward(place) < 12 * cm
}

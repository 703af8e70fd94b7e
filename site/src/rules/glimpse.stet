// What can be seen of a wrestler from across the ring. It's all that a rival is told about the
// other man, so he never learns where the pointer is, which key is held or how much breath is left.
import ./vector { Vector }
import ./wrestler { Wrestler }

pub data Glimpse { position: Vector, velocity: Vector, lean: Vector, twist: Int, is_falling: Bool }

pub fn Glimpse.of(man: Wrestler) -> Glimpse {
  Glimpse {
    position: man.position,
    velocity: man.velocity(),
    lean: man.lean(),
    twist: man.stance.twist,
    is_falling: man.is_falling(),
  }
}

// How far his weight is past his feet, in the direction of `place`.
pub fn Glimpse.lean_toward(self, place: Vector) -> Int {
  @lean.along(place.minus(@position).direction())
}

pub fn Glimpse.is_giving_way(self) -> Bool { @twist.abs() > 500 }

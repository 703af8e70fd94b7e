// What the player's pointer asks of his wrestler.
import ./bout { Bout }
import ./ring { cm }
import ./vector { Vector, whole }
import ./stance

// With the pointer this far away, he gives all that he has. A rival who's in contact is about 90 cm
// away, so pointing at him is a push that's safe, and pointing through him is one that isn't.
pub const full_reach = 150 * cm

// Past about this much effort, a man can't catch himself if the other gives way.
const safe_effort = 650

pub fn lean_toward(target: Vector, from: Vector) -> Vector {
  target.minus(from).scaled(whole, over: full_reach).limited_to(whole)
}

pub table Urge | word: Str {
  stand        | "Stand"
  push         | "Push"
  all_in       | "All in"
  sidestep     | "Sidestep"
  back_off     | "Back off"
}

// A word for what this lean would have the player do.
pub fn Urge.of(lean: Vector, bout: Bout) -> Urge {
  ahead = bout.west.position.minus(bout.east.position).direction()
  if stance.twist_for(ahead, lean).abs() > stance.sidestep_twist { return :sidestep }
  match lean.along(ahead) {
    forward if forward > safe_effort => :all_in
    forward if forward > 200 => :push
    forward if forward < -200 => :back_off
    else => :stand
  }
}

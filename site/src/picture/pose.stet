// Works out where a wrestler's joints are. The rules only know his weight and his feet, and the
// rest of him is arranged round those.
import ../rules/contact
import ../rules/feet { Hand }
import ../rules/film { Film }
import ../rules/vector { whole }
import ../rules/wrestler { Wrestler, thrust_ticks, ticks_to_fall }
import ./space { Point, centimeters, up }

const leg_bone = 41.0
const arm_bone = 31.0

// He takes this many ticks to come up out of his starting crouch.
const rising_ticks = 24.0

// His arms take this many ticks to come back after a thrust.
const recoil_ticks = 8.0

pub data Limb { root: Point, joint: Point, end: Point }

pub data Torso { belly: Point, radius: F64, spine: Point, front: Point }

pub fn Torso.right(self) -> Point { @spine.cross(@front) }
pub fn Torso.chest(self) -> Point { @belly + @spine * (@radius * 0.72) }

// The further he stoops, the more he moves his head to the right, to clear the other man's.
pub fn Torso.head(self) -> Point {
  @belly + @spine * (@radius + 25.0) + up * 6.0 + @right() * min((1.0 - @spine.z) * 60.0, 13.0)
}

pub fn sign_of(hand: Hand) -> F64 {
  if hand == :right { 1.0 } else { -1.0 }
}

fn share(thousandths: Int) -> F64 { F64(thousandths) / F64(whole) }

// These two run from 0 to 1.
fn fallen(man: Wrestler) -> F64 {
  min(F64(man.ticks_falling) / F64(ticks_to_fall), 1.0).powi(2)
}

fn crouched(man: Wrestler) -> F64 { max(1.0 - F64(man.ticks) / rising_ticks, 0.0) }

// How far the player's arms have shot out on this tick, from 0 to 1. A thrust is first recorded on
// the tick after its start, so a replay looks there.
pub fn thrust_at(film: Film, tick: Int) -> F64 {
  start = film.frames[min(tick + 1, film.frames.size - 1)].east.thrust_start else return 0.0
  (1.0 - F64(tick - start - thrust_ticks) / recoil_ticks).clamp(0.0, 1.0)
}

// The way that his chest faces, along the floor.
pub fn heading(man: Wrestler) -> Point { Point.on_floor(man.stance.heading()).unit() }

pub fn torso_of(man: Wrestler) -> Torso {
  radius = centimeters(contact.belly_radius(man.stance.build))
  lean = Point.on_floor(man.lean())
  standing = centimeters(man.stance.height()) - 6.0 - lean.length() * 0.14 - crouched(man) * 12.0
  height = standing + (radius - standing) * fallen(man)

  stoop = 0.08 + share(man.stance.depth) * 0.22 + crouched(man) * 1.0
  upright = (up + heading(man) * stoop + lean / 100.0).unit()
  spine = upright.toward(lean.unit() + up * 0.12, fallen(man)).unit()

  // His front turns toward the floor as he tips forward, and toward the roof as he tips back.
  front = (heading(man) - up * spine.dot(heading(man))).square_to(spine)
  Torso { belly: Point.on_floor(man.position).at_height(height), radius, spine, front }
}

pub fn leg_of(man: Wrestler, torso: Torso, hand: Hand) -> Limb {
  outward = torso.right() * sign_of(hand)
  hip = torso.belly - torso.spine * (torso.radius * 0.5) + outward * 15.0 - torso.front * 6.0
  lift = if man.stance.feet.is_planted(hand) { 0.0 } else { 5.0 + fallen(man) * 10.0 }
  ankle = Point.on_floor(man.stance.feet.place(hand)).at_height(7.0 + lift)
  bent(hip, ankle, leg_bone, outward + heading(man) * 0.9)
}

pub fn arm_of(man: Wrestler, torso: Torso, other: Torso, hand: Hand, thrust: F64) -> Limb {
  outward = torso.right() * sign_of(hand)
  shoulder = torso.chest() + torso.spine * 6.0 + outward * (torso.radius * 0.8)
  on_guard = shoulder + heading(man) * 36.0 + outward * 8.0 - up * 24.0

  // One hand goes to the other man's chest and one to his belt, so that four arms don't collide.
  target = if hand == :right { other.chest() } else { other.belly - up * 4.0 }
  on_rival = target + outward * (other.radius * 0.7) - heading(man) * (other.radius * 0.55)
  closeness = ((135.0 - (other.belly - torso.belly).length()) / 30.0).clamp(0.0, 1.0)
  holding = on_guard.toward(on_rival, closeness * (1.0 - share(man.stance.twist.abs()) * 0.6))

  on_clay = (shoulder + torso.spine * 16.0 + outward * 10.0).at_height(7.0)

  // A thrust locks his elbows, and in a clinch his palms stop on the other man.
  shot_out = shoulder + heading(man) * (70.0 - closeness * 24.0) + up * 8.0
  bone = arm_bone - thrust * closeness * 8.0
  standing = holding.toward(on_clay, crouched(man)).toward(shot_out, thrust)
  reach = standing.toward(on_clay, fallen(man).sqrt()) - shoulder
  wrist = shoulder + reach.unit() * min(reach.length(), arm_bone * 2.3)
  bent(shoulder, wrist, bone, outward - up * 0.7 - heading(man) * 0.3)
}

// Two bones of one length, whose joint sticks out toward `bulge`.
fn bent(root: Point, end: Point, bone: F64, bulge: Point) -> Limb {
  half = (end - root) / 2.0
  offset = max(bone * bone - half.dot(half), 9.0).sqrt()
  Limb { root, joint: root + half + bulge.square_to(half.unit()) * offset, end }
}

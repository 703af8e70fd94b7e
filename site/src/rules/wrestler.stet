// A wrestler is a weight balanced over two feet. He can only push by getting that weight ahead of
// his feet, and the further ahead it is, the more he needs someone there to hold him up.
import ./clock { ticks_in }
import ./feet { Feet }
import ./ring { cm }
import ./stance { Build, Stance, full_breath, sidestep_twist }
import ./vector { Vector, whole }

// The milliseconds of movement in one tick.
pub const step_ms = 8

// By rocking on his soles, he can press on the ground this far from the middle of his stance.
pub const base_radius = 22 * cm

// A man who leans further than this is depending on whoever is in front of him.
pub const heavy_lean = 42 * cm

// With his weight this far from the middle of his stance, no step can save him.
pub const tipping_lean = 78 * cm
pub const ticks_to_fall = 44

// Legs don't last for ever. Between these two ticks, the lean that they can bear shrinks to
// nothing.
const weary_tick = 2000
const spent_tick = 4000

// It takes about this many ticks to come to rely on the other man, or to stop relying on him.
const ticks_to_trust = 90

// How long a thrust lasts, and how soon after its start the next can start.
pub const thrust_ticks = ticks_in(480ms)
const ticks_between_thrusts = ticks_in(1.5s)
const thrust_cost = full_breath / 10

// What a wrestler is trying to do. A lean whose length is `whole` asks for all that he has.
pub data Intent {
  lean: Vector = Vector {},
  is_sinking: Bool = false,
  // He's granted one only if he `can_thrust`.
  asks_to_thrust: Bool = false,
  // Whether turning his chest aside now would start a sidestep. For the player it always would, but
  // for a rival only while he has chosen to give way.
  may_sidestep: Bool = true,
}

pub type Wrestler {
  pub readonly stance: Stance,
  // The point on the floor that's under his weight.
  pub readonly position: Vector,
  // In newton milliseconds.
  pub readonly momentum: Vector = Vector {},
  // The force that he took from the ground on the latest tick.
  pub readonly push: Vector = Vector {},
  // The force that he's counting on the other man to take, in thousandths of a newton.
  trust: Vector = Vector {},
  pub readonly ticks: Size = 0,
  pub readonly ticks_falling: Size = 0,
  // What `ticks` was when he began his latest thrust.
  pub readonly thrust_start: Size? = none,
  // He turned his chest aside to give way, and it has yet to come back. Only the result reads this.
  pub readonly is_sidestepping: Bool = false,
}
  // Nobody can push harder than his planted feet allow.
  claim @push.x * @push.x + @push.y * @push.y <= @stance.grip() * @stance.grip()
  claim if @stance.feet.footing == :swept { @push == Vector {} }
  // He has a foot on the ground unless he's falling, so he can't hover over the edge.
  claim (@stance.feet.footing == :swept) == (@ticks_falling > 0)
  // Nobody stays up past `spent_tick`.
  claim @ticks_falling >= @ticks - spent_tick
  claim if @thrust_start is some(start) { start < @ticks }
  claim if @is_sidestepping { @stance.twist.abs() > 500 }

// He starts in a crouch, and expects to be met.
pub fn Wrestler.new(build: Build, position: Vector, facing: Vector) -> Wrestler {
  require position.x.abs() <= ring.radius, position.y.abs() <= ring.radius
  require facing.x.abs() <= whole, facing.y.abs() <= whole

  feet = Feet.around(position, facing, 34 * cm)
  Wrestler {
    stance: Stance { build, feet, facing, depth: whole },
    position,
    trust: facing.times(build.weight() * 7 / 10),
  }
}

// In millimeters a second.
pub fn Wrestler.velocity(self) -> Vector { @momentum.scaled(1, over: @stance.build.mass) }

// Where his weight is, measured from the middle of his stance.
pub fn Wrestler.lean(self) -> Vector { @position.minus(@stance.feet.middle()) }

pub fn Wrestler.is_falling(self) -> Bool { @ticks_falling > 0 }
pub fn Wrestler.has_touched_down(self) -> Bool { @ticks_falling >= ticks_to_fall }
pub fn Wrestler.has_stepped_out(self) -> Bool { @stance.feet.are_out() }

pub fn Wrestler.can_thrust(self) -> Bool {
  is_too_soon = @thrust_start is some(start) and @ticks - start < ticks_between_thrusts
  @stance.breath >= thrust_cost and not is_too_soon and not @is_toppling()
}

fn Wrestler.is_in_mid_thrust(self) -> Bool {
  @thrust_start is some(start) and @ticks - start < thrust_ticks
}

// Only a replay, which knows how the bout ended, can tell that a man was reeling.
pub type Poise = steady | leaning | depending | reeling | falling

pub fn Wrestler.poise(self) -> Poise {
  if @is_falling() { return :falling }
  if @lean().is_within(base_radius) { return :steady }
  if @lean().is_within(heavy_lean) { :leaning } else { :depending }
}

// A man who topples at all toward where his chest faces is nearer to face down than to face up.
pub type Landing = face_down | face_up | exactly_on_side

pub fn Wrestler.landing(self) -> Landing {
  forward = @lean().dot(@stance.heading())
  if forward > 0 { :face_down } else if forward < 0 { :face_up } else { :exactly_on_side }
}

// What holds from any tick to the next, whatever he and the other man do.
pub spec fn follows(before: Wrestler, after: Wrestler) -> Bool {
  after.ticks == before.ticks + 1
    and after.stance.build == before.stance.build
    and moves_by_momentum(before, after)
    and keeps_planted_feet_still(before, after)
    and feet.comes_down_in_time(before.stance.feet.footing, after.stance.feet.footing)
    and falls_for_good(before, after)
    and pays_for_thrusts(before, after)
}

spec fn moves_by_momentum(before: Wrestler, after: Wrestler) -> Bool {
  mass = before.stance.build.mass
  after.position.x == before.position.x + after.momentum.x * step_ms / mass
    and after.position.y == before.position.y + after.momentum.y * step_ms / mass
}

// Unless he falls, a foot is only ever moved after it has been lifted.
spec fn keeps_planted_feet_still(before: Wrestler, after: Wrestler) -> Bool {
  (was, now) = (before.stance.feet, after.stance.feet)
  after.ticks_falling > 0
    or (was.footing is :stepping(:left, _) or now.left == was.left)
      and (was.footing is :stepping(:right, _) or now.right == was.right)
}

// A fall starts at its first tick, and is never slowed, hurried or undone.
spec fn falls_for_good(before: Wrestler, after: Wrestler) -> Bool {
  after.ticks_falling == before.ticks_falling + 1
    or before.ticks_falling == 0 and after.ticks_falling == 0
}

// A thrust takes a tenth of a breath on its first tick, and none on any other. The rest is a tick's
// ordinary breathing, which gains at most 160 and uses at most 516.
spec fn pays_for_thrusts(before: Wrestler, after: Wrestler) -> Bool {
  spent = before.stance.breath - after.stance.breath
  if after.thrust_start == before.thrust_start { return -160 <= spent <= 516 }
  after.thrust_start == some(before.ticks)
    and is_ready_to_thrust(before)
    and -160 <= spent - 10_000 <= 516
}

// He has a tenth of his breath, and began no thrust in the last 1.5 s.
spec fn is_ready_to_thrust(man: Wrestler) -> Bool {
  man.stance.breath >= 10_000
    and (if man.thrust_start is some(start) { man.ticks - start >= 125 } else { true })
}

// Whether his weight is at least this far from the point between his feet.
spec fn leans_by(man: Wrestler, distance: Int) -> Bool {
  feet = man.stance.feet
  x = man.position.x - (feet.left.x + feet.right.x) / 2
  y = man.position.y - (feet.left.y + feet.right.y) / 2
  x * x + y * y >= distance * distance
}

// The wrestler one tick later. The other man is at `other`, and `contact` is the force of that
// man's body on his. It may be nothing even though the two are touching.
pub fn Wrestler.next(
  self,
  intent: Intent,
  other: Vector,
  contact: Vector,
  is_touching: Bool,
) -> Wrestler {
  // Nothing moves him but his own feet and the other man.
  claim result.momentum == @momentum.plus(result.push.plus(contact).times(step_ms))
  claim follows(self, result)

  // He always falls from a lean of 78 cm. Until his legs tire, nothing else brings him down.
  claim if leans_by(self, 78 * cm) { result.ticks_falling > 0 }
  claim if @ticks <= 2000 and @ticks_falling == 0 and not leans_by(self, 78 * cm) {
    result.ticks_falling == 0
  }

  // He starts a thrust just when he asks for one, is ready for it, and isn't falling.
  claim (result.thrust_start != @thrust_start)
    == (intent.asks_to_thrust and is_ready_to_thrust(self) and result.ticks_falling == 0)

  // That was the rule, in its own numbers. This says that `can_thrust` foretells it, since the page
  // goes by that to dim its button and to refuse a press.
  claim (result.thrust_start != @thrust_start) == (intent.asks_to_thrust and @can_thrust())

  // No sidestep starts unless he may make one, and then any turn of his chest is one.
  claim if not intent.may_sidestep and not @is_sidestepping { not result.is_sidestepping }
  claim if intent.may_sidestep { result.is_sidestepping == (result.stance.twist.abs() > 500) }

  starts_thrust = intent.asks_to_thrust and @can_thrust()
  is_thrusting = starts_thrust or @is_in_mid_thrust()

  lean = intent.lean.limited_to(whole)
  wanted = if is_thrusting and is_touching { @thrust_push(lean, other) } else { @wanted_push(lean) }
  pressure_goal = @position.minus(@lean_for(wanted))
  is_toppling = @is_toppling()
  stance = if is_toppling {
    @swept_stance()
  } else {
    breath_paid = if starts_thrust { thrust_cost } else { 0 }
    @next_stance(lean, intent.is_sinking, breath_paid, other, pressure_goal)
  }

  push = @push_from(stance, pressure_goal)
  momentum = @momentum.plus(push.plus(contact).times(step_ms))
  felt = contact.times(-whole)
  Wrestler {
    stance,
    position: @position.plus(momentum.scaled(step_ms, over: stance.build.mass)),
    momentum,
    push,
    trust: @trust.plus(felt.minus(@trust).scaled(1, over: ticks_to_trust)),
    ticks: @ticks + 1,
    ticks_falling: if is_toppling { @ticks_falling + 1 } else { 0 },
    thrust_start: if starts_thrust { @ticks } else { @thrust_start },
    is_sidestepping: stance.twist.abs() > sidestep_twist
      and (@is_sidestepping or intent.may_sidestep),
  }
}

// The furthest that he can lean and still recover.
pub fn Wrestler.lean_limit(self) -> Int {
  tipping_lean * (spent_tick - @ticks).clamp(0, spent_tick - weary_tick) / (spent_tick - weary_tick)
}

fn Wrestler.is_toppling(self) -> Bool {
  claim if @ticks <= 2000 { result == (@ticks_falling > 0 or leans_by(self, 78 * cm)) }
  claim if leans_by(self, 78 * cm) { result }

  @is_falling() or @lean().length() >= @lean_limit()
}

// By himself, he only dares a push that his feet can keep up with. All the rest he borrows from the
// other man, and he goes on borrowing for a moment after that man has gone.
fn Wrestler.wanted_push(self, lean: Vector) -> Vector {
  strength = @stance.strength()
  safe_push = @stance.build.weight() * 26 / 100
  shortfall = lean.minus(@velocity().scaled(whole, over: @stance.top_speed()))
  own = shortfall.scaled(strength).limited_to(safe_push)

  trusted = @trust.scaled(1)
  borrowed = trusted.limited_to(strength * max(lean.along(trusted.direction()), 0) / whole)
  own.plus(borrowed).limited_to(max(strength * lean.length() / whole, safe_push))
}

// The part of his push that's toward the other man is half as hard again. Going for more than his
// strength would add no force, and would only step his feet out from under him.
fn Wrestler.thrust_push(self, lean: Vector, other: Vector) -> Vector {
  ahead = other.minus(@position).direction()
  usual = @wanted_push(lean)

  // A man who's backing off may be braking, but he isn't pushing.
  if lean.along(ahead) < 0 or usual.along(ahead) <= 0 { return usual }
  usual.plus(ahead.scaled(usual.along(ahead) / 2)).limited_to(@stance.strength())
}

// How far his weight has to be ahead of where he presses on the ground, to give this push.
pub fn Wrestler.lean_for(self, push: Vector) -> Vector {
  push.scaled(@stance.height(), over: @stance.build.weight())
}

// The reverse of `lean_for`. He presses as near to `pressure_goal` as his soles reach, and gets the
// push that comes of that, whether or not it's the one that he wanted.
fn Wrestler.push_from(self, stance: Stance, pressure_goal: Vector) -> Vector {
  claim result.is_within(stance.grip())
  claim if stance.feet.footing == :swept { result == Vector {} }

  middle = stance.feet.middle()
  pressure = middle.plus(pressure_goal.minus(middle).limited_to(base_radius))
  push = @position.minus(pressure).scaled(stance.build.weight(), over: stance.height())
  push.limited_to(stance.grip())
}

fn Wrestler.next_stance(
  self,
  lean: Vector,
  is_sinking: Bool,
  breath_paid: Size,
  other: Vector,
  pressure_goal: Vector,
) -> Stance {
  proved require breath_paid <= @stance.breath
  claim -160 <= @stance.breath - result.breath - breath_paid <= 516

  var stance = @stance

  // He pays before this tick's breathing, which might leave him too little to pay in full.
  stance.breath -= breath_paid
  stance.sink_or_rise(is_sinking)
  stance.breathe(@push)
  stance.turn(other.minus(@position).direction(), lean)

  // He steps to where he'll need his feet in 130 ms, and keeps them in while his weight is in.
  free_goal =
    Feet.around(pressure_goal.plus(@velocity().times(130)), stance.facing, stance.spread())
  goal = if ring.room_at(@position) > 12 * cm { free_goal.kept_in_ring() } else { free_goal }
  stance.feet.shuffle(goal, stance.stride())
  stance
}

// As he falls, his feet trail after him.
fn Wrestler.swept_stance(self) -> Stance {
  drift = @velocity().times(step_ms)
  (left, right) = (@stance.feet.left.plus(drift), @stance.feet.right.plus(drift))
  Stance { ..@stance, feet: Feet { left, right, footing: :swept } }
}

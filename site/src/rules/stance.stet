// How a wrestler stands, and how much force that lets him take from the ground. Forces are in
// newtons. Most numbers here come in pairs: one for standing tall, and one for sinking all the way.
import ./feet { Feet, Hand }
import ./ring { cm, mm }
import ./vector { Share, Vector, approach, blend, whole }

pub const full_breath = 100 * whole

// A chest that's turned further than this looks like a sidestep.
pub const sidestep_twist = whole / 2

pub type Mass = Int where 50 <= it <= 300
pub type Percent = Int where 50 <= it <= 200

// The mass is in kilograms, and the rest compare him with an average wrestler.
pub data Build { mass: Mass, quickness: Percent = 100, stamina: Percent = 100 }

pub fn Build.weight(self) -> Int { @mass * 98 / 10 }

pub type Breath = Int where 0 <= it <= full_breath

pub data Stance {
  build: Build,
  feet: Feet,
  facing: Vector,
  depth: Share = 0,
  breath: Breath = full_breath,
  // How far he has turned his chest to let the other man by, in thousandths. It's positive when he
  // goes to his right.
  twist: Int = 0,
}

// How high he carries his weight.
pub fn Stance.height(self) -> Int { blend(100 * cm, 78 * cm, @depth) }

// How far each foot is from the middle of his stance.
pub fn Stance.spread(self) -> Int { blend(24 * cm, 34 * cm, @depth) }

// How far a lifted foot moves in a tick.
pub fn Stance.stride(self) -> Size { blend(35 * mm, 26 * mm, @depth) * @build.quickness / 100 }

// The way that his chest faces. It isn't scaled back to `whole`, so nothing is rounded away.
pub fn Stance.heading(self) -> Vector {
  @facing.times(whole).minus(@facing.turned_right().times(@twist))
}

// In millimeters a second.
pub fn Stance.top_speed(self) -> Int { blend(1800, 1150, @depth) }

// The force that he could push with if both feet were planted. Sinking adds to it, and so does the
// straw while his breath lasts. All of it fades once he has used half of that breath.
pub fn Stance.strength(self) -> Int {
  claim 0 < result <= @build.weight()

  traction = blend(560, 780, @depth) + (if @feet.are_braced() { @breath / 500 } else { 0 })
  freshness = blend(600, whole, min(@breath / 50, whole))
  @build.weight() * (traction * freshness / whole) / whole
}

// The most that his planted feet allow him to push with.
pub fn Stance.grip(self) -> Int {
  claim 0 <= result <= @build.weight()
  claim result <= @strength() and result * 10 <= @build.mass * 98
  claim (result == 0) == (@feet.planted_count() == 0)
  claim (result == @strength()) == (@feet.planted_count() == 2)

  match @feet.planted_count() {
    2 => @strength()
    1 => @strength() * 85 / 100
    else => 0
  }
}

// Lifting either foot costs him grip, even if he's braced on the straw.
pub proof fn one_foot_grips_less(both: Stance, one: Stance, lifted: Hand, ticks_left: Int) {
  require both.feet.footing == :planted
  require one
    == Stance { ..both, feet: Feet { ..both.feet, footing: :stepping(lifted, ticks_left) } }
  claim 0 < one.grip() < both.grip()
}

pub fn Stance.sink_or_rise(edit self, is_sinking: Bool) {
  @depth = approach(@depth, if is_sinking { whole } else { 0 }, 40)
}

// Staying low burns breath, the more so while he pushes, and so does holding out on the straw.
// Standing tall and easy gets it back.
pub fn Stance.breathe(edit self, push: Vector) {
  claim -160 <= old @breath - @breath <= 516

  effort = min(push.length() * whole / @strength(), whole)
  burned = blend(64, 128, effort) * @depth / whole * 100 / @build.stamina
  strained = if @feet.are_braced() { blend(0, 260, effort) } else { 0 }
  regained = blend(160, 0, effort) * (whole - @depth) / whole
  @breath = (@breath + regained - burned - strained).clamp(0, full_breath)
}

// He turns to face the other man, who is in the direction `ahead`.
pub fn Stance.turn(edit self, ahead: Vector, lean: Vector) {
  @facing = @facing.times(30).plus(ahead).direction()
  @twist = approach(@twist, twist_for(ahead, lean), 64)
}

// A man who leans more across the line to his opponent than along it twists out of the way.
pub fn twist_for(ahead: Vector, lean: Vector) -> Int {
  across = lean.along(ahead.turned_right())
  sideways = across.abs() - 200 - max(lean.along(ahead), 0) / 2
  across.sign() * (sideways * 5 / 2).clamp(0, whole)
}

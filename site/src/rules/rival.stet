// How a rival fights. He leans and sinks as the player does, but never thrusts. He chooses what to
// do from his plan, the feel of his own body, and a slightly late glimpse of the other man.
import json { Json }
import ./bout { Bout, Side }
import ./feet { Hand }
import ./film { Film }
import ./glimpse { Glimpse }
import ./ring { cm }
import ./stance { full_breath }
import ./vector { Share, Vector, whole }
import ./wrestler { Intent, Wrestler, heavy_lean, step_ms }

pub const opening_ticks = 65
const dodge_ticks = 65
const recovery_ticks = 30

// A stalker watches for this long before he shoves.
const measuring_ticks = 180

pub type Opening = charge | meet | sidestep
pub Opening is Json

pub data Plan {
  opening: Opening,
  // How hard he pushes between drives.
  effort: Share,
  // How long each drive lasts, and the pause after it, in ticks.
  drive_ticks: Size,
  pause_ticks: Size,
  // How many ticks he'll be leaned on before he gives way. With none, he never does.
  patience: Size? = none,
  favorite_side: Hand = :left,
  // How many ticks old his view of the other man is.
  reaction: Size,
  // He expects the other man to keep away, and cuts him off instead of chasing him.
  is_stalking: Bool = false,
}

pub spec fn Plan.has_sidestep(self) -> Bool { @patience is not none or @opening == :sidestep }

type Tactic = drive | press | give_way(toward: Vector) | recover

pub type Rival {
  plan: Plan,
  tactic: Tactic = :press,
  ticks_left: Int = 0,
  ticks_leaned_on: Int = 0,
}

pub fn Rival.new(plan: Plan) -> Rival { Rival { plan } }

// He isn't giving way now, and nothing in his plan could make him.
pub spec fn Rival.cannot_sidestep(self) -> Bool {
  not @plan.has_sidestep() and @tactic is not :give_way(_)
}

// What he does on the next tick of `film`, in which he's on `side`.
pub fn Rival.decide(edit self, film: Film, side: Side) -> Intent {
  claim not result.asks_to_thrust
  claim if old @cannot_sidestep() { @cannot_sidestep() and not result.may_sidestep }

  @respond(film.now().man(side), film.glimpse(side.other(), @plan.reaction))
}

// Nothing about the other man matters but how he looked, `reaction` ticks ago.
pub proof fn sees_only_movement(rival: Rival, one: Film, another: Film, side: Side) {
  require earlier(one, 0).man(side) == earlier(another, 0).man(side)
  require glimpse.look_alike(
    earlier(one, rival.plan.reaction).man(side.other()),
    earlier(another, rival.plan.reaction).man(side.other()),
  )
  claim decision(rival, one, side) == decision(rival, another, side)
}

spec fn earlier(film: Film, ticks: Size) -> Bout {
  film.frames[if ticks < film.frames.size { film.frames.size - 1 - ticks } else { 0 }]
}

// `decide` without the edit, for claims to call.
pub fn decision(rival: Rival, film: Film, side: Side) -> (Intent, Rival) {
  var after = rival
  intent = after.decide(film, side)
  (intent, after)
}

fn Rival.respond(edit self, me: Wrestler, other: Glimpse) -> Intent {
  is_leaned_on = other.lean_toward(me.position) > heavy_lean
  @ticks_leaned_on = if is_leaned_on { @ticks_leaned_on + 1 } else { max(@ticks_leaned_on - 1, 0) }
  @ticks_left -= 1
  if @change_of_tactic(me, other) is some((tactic, ticks)) {
    (@tactic, @ticks_left) = (tactic, ticks)
  }

  intent = @intent(me, other)
  Intent { ..intent, lean: away_from_edge(me, intent.lean), may_sidestep: @tactic is :give_way(_) }
}

// A new tactic and how long to keep to it, or none to carry on.
fn Rival.change_of_tactic(self, me: Wrestler, other: Glimpse) -> (Tactic, Int)? {
  if me.ticks == 0 { return (@opening_tactic(me, other), opening_ticks) }
  if @tactic is :give_way(_) {
    return if @ticks_left > 0 { none } else { (:press, @plan.pause_ticks / 2) }
  }

  is_exposed = other.is_turned_aside() and me.poise() == :depending
  if is_exposed or other.is_falling { return (:recover, recovery_ticks) }
  if @has_had_enough(me, other) { return (:give_way(@way_out(me, other)), dodge_ticks) }
  if @ticks_left > 0 { return none }
  if @tactic != :press { return (:press, @plan.pause_ticks) }

  // The longer a bout drags on, the more he risks to end it.
  (:drive, @plan.drive_ticks + me.ticks / 8)
}

fn Rival.opening_tactic(self, me: Wrestler, other: Glimpse) -> Tactic {
  match @plan.opening {
    :charge => :drive
    :meet => :press
    :sidestep => :give_way(@way_out(me, other))
  }
}

// His patience runs out four times as fast once his back is to the edge.
fn Rival.has_had_enough(self, me: Wrestler, other: Glimpse) -> Bool {
  patience = @plan.patience else return false
  is_cornered = ring.room_at(me.position) < 90 * cm
  other.lean_toward(me.position) > heavy_lean
    and @ticks_leaned_on > (if is_cornered { patience / 4 } else { patience })
}

// He steps to his favorite side, unless there's clearly more room on the other.
fn Rival.way_out(self, me: Wrestler, other: Glimpse) -> Vector {
  right = other.position.minus(me.position).direction().turned_right()
  favorite = if @plan.favorite_side == :right { right } else { right.reversed() }
  if me.position.along(favorite) > 30 * cm { favorite.reversed() } else { favorite }
}

fn Rival.intent(self, me: Wrestler, other: Glimpse) -> Intent {
  if @should_cut_off(me, other) { return cut_off(me, other, @plan.reaction) }

  // He makes up for some of his late view by aiming at where the other man is headed.
  ahead = other.position.plus(other.velocity.times(200)).minus(me.position).direction()
  has_breath = me.stance.breath > full_breath / 4
  match @tactic {
    :drive => Intent { lean: ahead, is_sinking: has_breath }
    :press => {
      is_pushed_back = me.velocity().along(ahead) < -250
      effort = if is_pushed_back { min(@plan.effort + 200, whole) } else { @plan.effort }
      is_fresh = me.stance.breath > full_breath / 2
      Intent { lean: ahead.scaled(effort), is_sinking: is_fresh or has_breath and is_pushed_back }
    }
    :give_way(toward) => Intent { lean: toward }
    :recover => Intent {}
  }
}

// Even a stalker fights in his usual way against a man who comes at him or stands and pushes. And
// once he has gone all in, he's as open to a sidestep as anyone.
fn Rival.should_cut_off(self, me: Wrestler, other: Glimpse) -> Bool {
  if not @plan.is_stalking or @tactic is not :drive | :press or me.poise() == :depending {
    return false
  }

  other.is_avoiding(me.position)
    or not other.can_reach(me.position) and other.speed_toward(me.position) < 200
}

// He walks to where the other man is going to be, and aims further ahead the longer he has watched
// him. Once he has his measure and his hands on him, he shoves. But the faster he finds himself
// going, the more he holds back, so that a miss doesn't drop him.
fn cut_off(me: Wrestler, other: Glimpse, reaction: Size) -> Intent {
  lead = min(me.ticks, measuring_ticks) + reaction
  ahead = other.position.plus(other.velocity.times(lead * step_ms)).minus(me.position).direction()
  is_shoving = me.ticks >= measuring_ticks and other.can_reach(me.position)
  Intent {
    lean: ahead.scaled(if is_shoving { whole } else { 450 }).minus(me.velocity().scaled(480)),
    is_sinking: is_shoving and me.stance.breath > full_breath / 4,
  }
}

// When his own speed is about to carry him to the edge, he gives up the outward part of his lean.
fn away_from_edge(me: Wrestler, lean: Vector) -> Vector {
  soon = me.position.plus(me.velocity().times(450))
  danger = ((60 * cm - ring.room_at(soon)) * whole / (30 * cm)).clamp(0, whole)
  outward = soon.direction()
  if lean.along(outward) <= 0 { return lean }
  lean.minus(outward.scaled((lean.along(outward) + 300) * danger / whole))
}

// Plays out a bout between two rivals.
pub fn fight(take film: Film, east: Plan, west: Plan) -> Film {
  claim result.verdict() is not none
  claim terminates

  var played = film, east_rival = Rival(east), west_rival = Rival(west)
  while played.verdict() is none {
    decreases 4045 - played.frames.size

    (east_intent, west_intent) =
      (east_rival.decide(played, :east), west_rival.decide(played, :west))
    played.advance(east_intent, west_intent)
  }

  played
}

// Looks back over a bout for how it was decided, and for the moment when balance was lost.
import ./bout { Bout, Side }
import ./contact
import ./film { Film, a_fall_lasts }
import ./glimpse { Glimpse }
import ./ring { cm }
import ./technique { Technique }
import ./vector { Vector }
import ./wrestler { Poise, base_radius, tipping_lean }

// A moving weight takes about this many milliseconds' worth of its speed to stop.
const stopping_ms = 300

// As many ticks as fit in a second on the player's clock.
const one_second = 83

// Where a man would have to press on the ground to come to rest, measured from the middle of his
// stance. It counts his lean, his speed, and how much the other man is holding him up or shoving.
pub fn sway(bout: Bout, side: Side) -> Vector {
  man = bout.man(side)
  shove = man.lean_for(contact.force(bout.man(side.other()), man))
  man.lean().plus(man.velocity().times(stopping_ms)).plus(shove)
}

// The way that a man went in the end, and how much sway in that direction was too much for him.
data Downfall { side: Side, way: Vector, limit: Int }

// A man who's driven out is off balance once his soles can't hold him, so that he has to give
// ground. But one who falls or runs out may have meant to rush. He's only off balance once he has
// swayed further than any step could reach.
fn Downfall.of(last: Bout, side: Side) -> Downfall {
  final_sway = sway(last, side)
  is_running = not last.is_in_contact() and not final_sway.is_within(tipping_lean)
  limit = if last.man(side).is_falling() or is_running { tipping_lean } else { base_radius }
  Downfall { side, way: final_sway, limit }
}

fn Downfall.is_under_way(self, bout: Bout) -> Bool {
  bout.man(@side).is_falling() or sway(bout, @side).reaches_past(@limit, @way)
}

// The tick on which he lost his balance for good. It's none if he still had it at the end.
fn Downfall.start_in(self, frames: [Bout]) -> Size? {
  claim (result is none) == (frames.is_empty() or not @is_under_way(frames[frames.size - 1]))
  claim if result is some(moment) {
    moment < frames.size
      and (moment == 0 or not @is_under_way(frames[moment - 1]))
      and every tick in moment..frames.size { @is_under_way(frames[tick]) }
  }

  claim if result is none and not frames.is_empty() {
    not sway(frames[frames.size - 1], @side).reaches_past(@limit, @way)
  }

  var moment = frames.size
  while moment > 0 and @is_under_way(frames[moment - 1]) { moment -= 1 }

  if moment < frames.size { moment } else { none }
}

fn balance_lost_at(film: Film, side: Side) -> Size? {
  claim is_moment_of(film, side, result)
  claim if result is none { sway(film.now(), side).is_within(base_radius) }
  claim every tick, frame in film.frames {
    if frame.man(side).ticks_falling > 0 { result is some(moment) and moment <= tick }
  }

  Downfall.of(film.now(), side).start_in(film.frames)
}

// A spell of being off balance, from which he recovered on the tick `end`.
data Stagger { start: Size, end: Size }

// A man who's pushed out may steady himself as he goes. This is his last spell of being off balance
// toward the edge, if any of it was in his last second.
fn last_stagger(film: Film, side: Side) -> Stagger? {
  claim (result is not none) == was_shoved_out(film, side)
  claim if result is some(stagger) { is_last_spell(film, side, stagger.start, stagger.end) }

  man = film.now().man(side)
  if man.is_falling() or not film.ends_in_contact() { return none }

  proof a_fall_lasts(film, side, film.frames.size - 1)
  toward_edge = Downfall { side, way: man.position, limit: base_radius }
  end = (try film.frames.find_last_where(bout => toward_edge.is_under_way(bout))) + 1
  if film.frames.size - end > one_second { return none }
  Stagger { start: try toward_edge.start_in(film.frames[..end]), end }
}

// In a tie both men are beaten, and this is about the one who lost his balance first.
pub data Finish {
  beaten: Side,
  technique: Technique,
  moment: Size?,
  // The tick on which he steadied himself after that moment, if he did.
  recovery: Size? = none,
}

// Whether the result says that the man on this side gave way or slipped aside.
pub fn Finish.credits_sidestep_to(self, side: Side) -> Bool {
  side != @beaten and @technique is :okuridashi | :isamiashi | :hatakikomi
}

// Whether he's off balance on this tick, and on every later one.
spec fn is_lost_from(film: Film, side: Side, start: Int) -> Bool {
  downfall = Downfall.of(film.now(), side)
  0 <= start < film.frames.size
    and every tick in start..film.frames.size { downfall.is_under_way(film.frames[tick]) }
}

// Whether `moment` is the first tick from which that's so, or is none because there's no such tick.
spec fn is_moment_of(film: Film, side: Side, moment: Size?) -> Bool {
  match moment {
    some(tick) => is_lost_from(film, side, tick) and not is_lost_from(film, side, tick - 1)
    none => not is_lost_from(film, side, film.frames.size - 1)
  }
}

// Whether he stepped out, and the two touched in the last 70 ticks.
spec fn was_pushed_out(film: Film, side: Side) -> Bool {
  film.now().man(side).ticks_falling == 0
    and any tick in max(film.frames.size - 70, 0)..film.frames.size {
      contact.overlap(film.frames[tick].east, film.frames[tick].west) > 0
    }
}

// Whether on this tick he swayed further than his soles could hold, toward where he went out.
spec fn sways_to_edge(film: Film, side: Side, tick: Int) -> Bool {
  0 <= tick < film.frames.size
    and sway(film.frames[tick], side).reaches_past(22 * cm, film.now().man(side).position)
}

// The player's clock gives each tick 12 ms.
spec fn is_within_ms(earlier: Int, later: Int, ms: Int) -> Bool {
  0 <= (later - earlier) * 12 <= ms
}

// Whether he was pushed out within a second of being off balance toward the edge.
spec fn was_shoved_out(film: Film, side: Side) -> Bool {
  was_pushed_out(film, side) and any tick in 0..film.frames.size {
    is_within_ms(tick, film.frames.size - 1, 1000) and sways_to_edge(film, side, tick)
  }
}

// Whether he swayed toward the edge from just `start` until just `end`, and never again.
spec fn is_last_spell(film: Film, side: Side, start: Int, end: Int) -> Bool {
  0 <= start < end <= film.frames.size
    and not sways_to_edge(film, side, start - 1)
    and every tick in start..film.frames.size { sways_to_edge(film, side, tick) == (tick < end) }
}

// Whether the other man was sidestepping in this frame, and this one ended up further toward where
// he'd been standing.
spec fn was_let_through(frame: Bout, side: Side, end: Vector) -> Bool {
  (man, other) = (frame.man(side).position, frame.man(side.other()))
  other.is_sidestepping
    and other.stance.twist.abs() > 500
    and (end.x - man.x) * (other.position.x - man.x) + (end.y - man.y) * (other.position.y - man.y)
      > 0
}

// Whether the other man went at least 20 cm between these two ticks, in the direction that was
// straight away from this one on the first.
spec fn backs_off(film: Film, side: Side, from: Int, to: Int) -> Bool {
  (start, end) = (film.frames[from].man(side.other()), film.frames[to].man(side.other()))
  way = start.position.minus(film.frames[from].man(side).position)
  end.position.minus(start.position).dot(way) >= 20 * cm * way.length()
}

// Whether he lands face down, and wasn't toppling away from a man who had just touched him.
spec fn pitched_forward(film: Film, side: Side) -> Bool {
  (man, other) = (film.now().man(side), film.now().man(side.other()))
  man.landing() == :face_down
    and not (film.ends_in_contact() and Glimpse.of(man).lean_toward(other.position) < 0)
}

spec fn start_of_fall(film: Film, side: Side) -> Size? {
  film.frames.find_where(frame => frame.man(side).ticks_falling > 0)
}

pub fn Finish.of(film: Film) -> Finish? {
  claim (result is none) == (film.verdict() is none)
  claim if result is some(finish) { film.verdict() != some(:won(finish.beaten)) }

  // The moment is when he lost his balance for good. Only if he never did, and was shoved out, is
  // it the start of the last spell that he recovered from.
  claim if result is some(finish) {
    match finish.recovery {
      none => is_moment_of(film, finish.beaten, finish.moment)
      some(end) => is_moment_of(film, finish.beaten, none)
        and was_shoved_out(film, finish.beaten)
        and finish.moment is some(start)
        and is_last_spell(film, finish.beaten, start, end)
    }
  }

  // In a tie, the other man didn't lose his balance for good any sooner.
  claim if result is some(finish) and film.verdict() is some(:tied) {
    every tick in 0..film.frames.size {
      if is_lost_from(film, finish.beaten.other(), tick) {
        finish.recovery is none and finish.moment is some(moment) and moment <= tick
      }
    }
  }

  // A tie has a moment if either man was shoved out.
  claim if result is some(finish) and film.verdict() is some(:tied) {
    if was_shoved_out(film, finish.beaten.other()) { finish.moment is not none }
  }

  // The replay never misses the start of his fall.
  claim if result is some(finish) {
    every tick, frame in film.frames {
      if frame.man(finish.beaten).ticks_falling > 0 {
        finish.moment is some(moment) and moment <= tick
      }
    }
  }

  // Nobody is said to have stayed in balance, or to have steadied himself, unless his soles could
  // hold him at the end.
  claim if result is some(finish) and (finish.moment is none or finish.recovery is not none) {
    sway(film.now(), finish.beaten).is_within(22 * cm)
  }

  // A man who's pushed out within a second of being off balance toward the edge has a moment.
  claim if result is some(finish) and was_shoved_out(film, finish.beaten) {
    finish.moment is not none
  }

  // That covers every man who's said to have been pushed or sent out.
  claim if result is some(finish) {
    (finish.technique is :oshidashi | :okuridashi) == was_pushed_out(film, finish.beaten)
  }

  // The referee never says that a man who fell stepped out, or the reverse.
  claim if result is some(finish) {
    (finish.technique is :oshidashi | :okuridashi | :isamiashi | :fumidashi)
      == (film.now().man(finish.beaten).ticks_falling == 0)
  }

  // A sidestep never gets the credit for a man who only went backward from it, or for a fall that
  // had already begun.
  claim if result is some(finish) and finish.credits_sidestep_to(finish.beaten.other()) {
    spec end = film.now().man(finish.beaten).position
    any frame in film.frames {
      was_let_through(frame, finish.beaten, end) and frame.man(finish.beaten).ticks_falling == 0
    }
  }

  // Nobody is said to have given ground unless he did, in the two seconds before the fall began.
  claim if result is some(finish) and finish.technique == :hikiotoshi {
    start_of_fall(film, finish.beaten) is some(fall) and any tick in 0..fall {
      is_within_ms(tick, fall, 2000) and backs_off(film, finish.beaten, tick, fall)
    }
  }

  // A name that says which way he fell agrees with how he lands.
  claim if result is some(finish) {
    spec landing = film.now().man(finish.beaten).landing()
    (if finish.technique == :hikiotoshi { landing == :face_down })
      and (if finish.technique == :oshitaoshi { landing == :face_up })
  }

  // A man who ends those two seconds that much further back is never denied the credit for one who
  // pitched forward.
  claim if result is some(finish)
      and finish.technique == :tsukihiza
      and pitched_forward(film, finish.beaten) {
    if start_of_fall(film, finish.beaten) is some(fall) and fall > 0 {
      not backs_off(film, finish.beaten, max(fall - 2000 / 12, 0), fall)
    }
  }

  beaten = match try film.verdict() {
    :won(winner) => winner.other()
    :tied => first_off_balance(film)
  }

  moment = balance_lost_at(film, beaten)
  technique = Technique.against(film, beaten, moment)
  if moment is none and last_stagger(film, beaten) is some(stagger) {
    return Finish { beaten, technique, moment: stagger.start, recovery: stagger.end }
  }

  Finish { beaten, technique, moment }
}

// How a replay shows a man in this frame. His lean alone would call him steady while he's being
// driven back, since his feet keep under him.
pub fn Finish.poise_in(self, bout: Bout, side: Side) -> Poise {
  // Nobody looks steady unless his soles can hold him.
  claim if result == :steady {
    sway(bout, side).is_within(22 * cm) and bout.man(side).ticks_falling == 0
  }

  // The beaten man is reeling or falling from his moment on, until he steadies himself.
  claim if side == @beaten and @moment is some(start) and start <= bout.tick() {
    result is :reeling | :falling or @recovery is some(end) and end <= bout.tick()
  }

  poise = bout.man(side).poise()
  if poise == :falling { return poise }
  if side == @beaten and @is_off_balance_at(bout.tick()) { return :reeling }
  if poise == :steady and not sway(bout, side).is_within(base_radius) { :leaning } else { poise }
}

fn Finish.is_off_balance_at(self, tick: Size) -> Bool {
  start = @moment else return false
  has_recovered = @recovery is some(end) and end <= tick
  start <= tick and not has_recovered
}

// A man who lost his balance for good comes before one who got it back.
fn first_off_balance(film: Film) -> Side {
  var east = balance_lost_at(film, :east), west = balance_lost_at(film, :west)
  if east is none and west is none {
    (east, west) = (last_stagger(film, :east)?.start, last_stagger(film, :west)?.start)
  }

  if (west else film.frames.size) < (east else film.frames.size) { :west } else { :east }
}

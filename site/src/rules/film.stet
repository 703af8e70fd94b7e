// A bout with every one of its ticks. Rivals watch it as it grows, and it's replayed afterward.
import ./bout { Bout, Side, Verdict }
import ./clock { ticks_in }
import ./glimpse { Glimpse }
import ./stance { Build }
import ./wrestler { Intent }

// A touch counts as a push for this long afterward.
const push_ticks = ticks_in(840ms)

pub type Film { pub readonly frames: List<Bout> }
  claim @frames.size >= 1
  // Nobody was beaten before the last frame, so its verdict goes against whoever was first.
  claim every tick in 0..@frames.size - 1 { @frames[tick].verdict() is none }
  // No tick is left out, and each one keeps the rules of movement.
  claim every tick, frame in @frames { frame.east.ticks == tick and frame.west.ticks == tick }
  claim every tick in 1..@frames.size { bout.follows(@frames[tick - 1], @frames[tick]) }

pub fn Film.new(east: Build, west: Build) -> Film { Film { frames: [Bout(east, west)] } }

pub fn Film.now(self) -> Bout { @frames[@frames.size - 1] }
pub fn Film.verdict(self) -> Verdict? { @now().verdict() }

// Whether the two have touched so lately that a man who's beaten now was pushed.
pub fn Film.ends_in_contact(self) -> Bool {
  @frames[max(@frames.size - push_ticks, 0)..].any(bout => bout.is_in_contact())
}

pub fn Film.advance(edit self, east: Intent, west: Intent) {
  claim @frames.size == old @frames.size + (if old @verdict() is none { 1 } else { 0 })
  claim every tick, frame in old @frames { @frames[tick] == frame }

  // Each man does as he meant to, with nothing added on the way.
  claim if old @verdict() is none { @now() == advanced(old @now(), east, west) }

  if @verdict() is not none { return }
  var next = @now()
  next.advance(east, west)
  @frames.push(next)
}

fn advanced(bout: Bout, east: Intent, west: Intent) -> Bout {
  var after = bout
  after.advance(east, west)
  after
}

// A man who's falling on any tick is falling on every later one.
pub proof fn a_fall_lasts(film: Film, side: Side, later: Int) {
  require 0 <= later < film.frames.size
  claim every tick in 0..=later {
    if film.frames[tick].man(side).is_falling() { film.frames[later].man(side).is_falling() }
  }

  if later > 0 { a_fall_lasts(film, side, later - 1) }
}

// No two of a man's thrusts start less than 1.5 s apart, however far apart the frames that show
// them.
pub proof fn thrusts_are_spaced(film: Film, side: Side, earlier: Int, later: Int) {
  require 0 <= earlier <= later < film.frames.size
  claim if film.frames[earlier].man(side).thrust_start is some(first) {
    film.frames[later].man(side).thrust_start is some(last)
      and (last == first or last - first >= 125)
  }

  if later > earlier { thrusts_are_spaced(film, side, earlier, later - 1) }
}

// How the man on `side` looked `delay` ticks ago, or at the start if that was more recent.
pub fn Film.glimpse(self, side: Side, delay: Size) -> Glimpse {
  Glimpse.of(@frames[max(@frames.size - 1 - delay, 0)].man(side))
}

// Measures a man's balance, and looks back over a bout for when he lost it.
import ./bout { Bout, Side }
import ./clock { ticks_in }
import ./contact
import ./film { Film, a_fall_lasts }
import ./finish_claims { is_last_spell, is_moment_of, is_spell_to_show, was_shoved_out }
import ./vector { Vector }
import ./wrestler { base_radius, tipping_lean }

// A moving weight takes about this many milliseconds' worth of its speed to stop.
const stopping_ms = 300

// A man who steadied himself longer than this before he went out is said to have stayed in balance.
const recent_ticks = ticks_in(1s)

// Where a man would have to press on the ground to come to rest, measured from the middle of his
// stance. It counts his lean, his speed, and how much the other man is holding him up or shoving.
pub fn sway(bout: Bout, side: Side) -> Vector {
  man = bout.man(side)
  shove = man.lean_for(contact.force(bout.man(side.other()), man))
  man.lean().plus(man.velocity().times(stopping_ms)).plus(shove)
}

// A spell off balance. It starts on the tick `moment`, and he's steady again on the tick
// `recovery`. With none, he never is.
pub data Spell { moment: Size, recovery: Size? = none }

pub fn Spell.covers(self, tick: Size) -> Bool {
  has_recovered = @recovery is some(end) and end <= tick
  @moment <= tick and not has_recovered
}

// The spell that a result tells of, if the man on `side` is beaten.
pub fn last_spell(film: Film, side: Side) -> Spell? {
  claim is_spell_to_show(film, side, result)

  if lost_for_good_at(film, side) is some(moment) { return Spell { moment } }
  spell_at_edge(film, side)
}

// This is none if he still had his balance at the end.
fn lost_for_good_at(film: Film, side: Side) -> Size? {
  claim is_moment_of(film, side, result)
  claim if result is none { sway(film.now(), side).is_within(base_radius) }
  claim every tick, frame in film.frames {
    if frame.man(side).ticks_falling > 0 { result is some(moment) and moment <= tick }
  }

  Downfall.of(film.now(), side).start_in(film.frames)
}

// A man who's pushed out may steady himself as he goes. This is his last spell off balance toward
// the edge, if any of it was recent.
fn spell_at_edge(film: Film, side: Side) -> Spell? {
  claim (result is not none) == was_shoved_out(film, side)
  claim if result is some(spell) {
    spell.recovery is some(end) and is_last_spell(film, side, spell.moment, end)
  }

  man = film.now().man(side)
  if man.is_falling() or not film.ends_in_contact() { return none }

  proof a_fall_lasts(film, side, film.frames.size - 1)
  toward_edge = Downfall { side, way: man.position, limit: base_radius }
  end = (try film.frames.find_last_where(bout => toward_edge.is_under_way(bout))) + 1
  if film.frames.size - end > recent_ticks { return none }
  Spell { moment: try toward_edge.start_in(film.frames[..end]), recovery: end }
}

// The way that a man went in the end, and how much sway in that direction was too much for him.
pub data Downfall { side: Side, way: Vector, limit: Int }

// A man who's driven out is off balance once his soles can't hold him, so that he has to give
// ground. But one who falls or runs out may have meant to rush. He's only off balance once he has
// swayed further than any step could reach.
pub fn Downfall.of(last: Bout, side: Side) -> Downfall {
  final_sway = sway(last, side)
  is_running = not last.is_in_contact() and not final_sway.is_within(tipping_lean)
  limit = if last.man(side).is_falling() or is_running { tipping_lean } else { base_radius }
  Downfall { side, way: final_sway, limit }
}

pub fn Downfall.is_under_way(self, bout: Bout) -> Bool {
  bout.man(@side).is_falling() or sway(bout, @side).reaches_past(@limit, @way)
}

// The first tick from which it's under way until the end of `frames`. It's none if it isn't then.
fn Downfall.start_in(self, frames: [Bout]) -> Size? {
  claim (result is none) == (frames.is_empty() or not @is_under_way(frames[frames.size - 1]))
  claim if result is some(moment) {
    moment < frames.size
      and (moment == 0 or not @is_under_way(frames[moment - 1]))
      and every tick in moment..frames.size { @is_under_way(frames[tick]) }
  }

  claim if result is none and not frames.is_empty() {
    not sway(frames[frames.size - 1], @side).reaches_past(@limit, @way)
  }

  var moment = frames.size
  while moment > 0 and @is_under_way(frames[moment - 1]) { moment -= 1 }

  if moment < frames.size { moment } else { none }
}

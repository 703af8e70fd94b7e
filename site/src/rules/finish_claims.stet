// What's proved of every finish. None of this runs, and it has its own numbers, so that a slip in
// those of the code can't change it too.
import ./balance { Downfall, Spell, sway }
import ./bout { Bout, Side }
import ./contact
import ./film { Film }
import ./finish { Finish }
import ./glimpse { Glimpse }
import ./ring { cm }
import ./vector { Vector }

pub proof fn shows_when_balance_was_lost(film: Film, finish: Finish) {
  require Finish.of(film) == some(finish)
  claim is_spell_to_show(film, finish.beaten, finish.spell)

  // The replay never misses the start of his fall.
  claim every tick, frame in film.frames {
    if frame.man(finish.beaten).ticks_falling > 0 {
      finish.spell is some(spell) and spell.moment <= tick
    }
  }

  // Nobody is said to have stayed in balance, or to have steadied himself, unless his soles could
  // hold him at the end.
  claim if finish.spell is none or finish.spell?.recovery is not none {
    sway(film.now(), finish.beaten).is_within(22 * cm)
  }

  // A man who's pushed out within a second of being off balance toward the edge has a moment.
  claim if was_shoved_out(film, finish.beaten) { finish.spell is not none }
}

pub proof fn tie_shows_who_lost_it_first(film: Film, finish: Finish) {
  require Finish.of(film) == some(finish), film.verdict() is some(:tied)

  // The other man didn't lose his balance for good any sooner.
  claim every tick in 0..film.frames.size {
    if is_lost_from(film, finish.beaten.other(), tick) {
      finish.spell is some(Spell { moment, recovery: none }) and moment <= tick
    }
  }

  // It has a moment if either man was shoved out.
  claim if was_shoved_out(film, finish.beaten.other()) { finish.spell is not none }

  // Both follow from the spell that the other man would have been shown.
  spec other = balance.last_spell(film, finish.beaten.other())
  prove if was_shoved_out(film, finish.beaten.other()) { other is not none }
  prove every tick in 0..film.frames.size {
    if is_lost_from(film, finish.beaten.other(), tick) {
      other is some(Spell { moment, recovery: none }) and moment <= tick
    }
  }
}

pub proof fn names_what_happened(film: Film, finish: Finish) {
  require Finish.of(film) == some(finish)

  spec loser = film.now().man(finish.beaten)

  // A man is said to have been pushed or sent out just when he was.
  claim (finish.technique is :oshidashi | :okuridashi) == was_pushed_out(film, finish.beaten)

  // The referee never says that a man who fell stepped out, or the reverse.
  claim (finish.technique is :oshidashi | :okuridashi | :isamiashi | :fumidashi)
    == (loser.ticks_falling == 0)

  // A name that says which way he fell agrees with how he lands.
  claim (if finish.technique == :hikiotoshi { loser.landing() == :face_down })
    and (if finish.technique == :oshitaoshi { loser.landing() == :face_up })
}

pub proof fn credits_what_was_done(film: Film, finish: Finish) {
  require Finish.of(film) == some(finish)

  // A sidestep never gets the credit for a man who only went backward from it, or for a fall that
  // had already begun.
  claim if finish.credits_sidestep_to(finish.beaten.other()) {
    was_let_through_on_his_feet(film, finish.beaten)
  }

  // Nobody is said to have given ground unless he did, in the two seconds before the fall began.
  claim if finish.technique == :hikiotoshi { backs_off_before_fall(film, finish.beaten) }

  // A man who ends those two seconds that much further back is never denied the credit for one who
  // pitched forward.
  claim if finish.technique == :tsukihiza and pitched_forward(film, finish.beaten) {
    not ends_further_back(film, finish.beaten)
  }
}

// The moment is when he lost his balance for good. Only if he never did, and was shoved out, is it
// the start of the last spell that he recovered from.
pub spec fn is_spell_to_show(film: Film, side: Side, spell: Spell?) -> Bool {
  match spell {
    some(Spell { moment, recovery: some(end) }) => is_moment_of(film, side, none)
      and was_shoved_out(film, side)
      and is_last_spell(film, side, moment, end)
    else => is_moment_of(film, side, spell?.moment)
  }
}

// Whether he's off balance on this tick, and on every later one.
spec fn is_lost_from(film: Film, side: Side, start: Int) -> Bool {
  downfall = Downfall.of(film.now(), side)
  0 <= start < film.frames.size
    and every tick in start..film.frames.size { downfall.is_under_way(film.frames[tick]) }
}

// Whether `moment` is the first tick from which that's so, or is none because there's no such tick.
pub spec fn is_moment_of(film: Film, side: Side, moment: Size?) -> Bool {
  match moment {
    some(tick) => is_lost_from(film, side, tick) and not is_lost_from(film, side, tick - 1)
    none => not is_lost_from(film, side, film.frames.size - 1)
  }
}

// Whether he stepped out, and the two touched in the last 70 ticks.
pub spec fn was_pushed_out(film: Film, side: Side) -> Bool {
  film.now().man(side).ticks_falling == 0
    and any tick in max(film.frames.size - 70, 0)..film.frames.size {
      contact.overlap(film.frames[tick].east, film.frames[tick].west) > 0
    }
}

// Whether on this tick he swayed further than his soles could hold, toward where he went out.
spec fn sways_to_edge(film: Film, side: Side, tick: Int) -> Bool {
  0 <= tick < film.frames.size
    and sway(film.frames[tick], side).reaches_past(22 * cm, film.now().man(side).position)
}

// The page's clock gives each tick 12 ms.
spec fn is_within_ms(earlier: Int, later: Int, ms: Int) -> Bool {
  0 <= (later - earlier) * 12 <= ms
}

// Whether he was pushed out within a second of being off balance toward the edge.
pub spec fn was_shoved_out(film: Film, side: Side) -> Bool {
  was_pushed_out(film, side) and any tick in 0..film.frames.size {
    is_within_ms(tick, film.frames.size - 1, 1000) and sways_to_edge(film, side, tick)
  }
}

// Whether he swayed toward the edge from just `start` until just `end`, and never again.
pub spec fn is_last_spell(film: Film, side: Side, start: Int, end: Int) -> Bool {
  0 <= start < end <= film.frames.size
    and not sways_to_edge(film, side, start - 1)
    and every tick in start..film.frames.size { sways_to_edge(film, side, tick) == (tick < end) }
}

// Whether the other man was sidestepping in this frame, and this one ended up further toward where
// he'd been standing.
spec fn was_let_through(frame: Bout, side: Side, end: Vector) -> Bool {
  (man, other) = (frame.man(side).position, frame.man(side.other()))
  other.is_sidestepping
    and other.stance.twist.abs() > 500
    and (end.x - man.x) * (other.position.x - man.x) + (end.y - man.y) * (other.position.y - man.y)
      > 0
}

pub spec fn was_let_through_on_his_feet(film: Film, side: Side) -> Bool {
  end = film.now().man(side).position
  any frame in film.frames {
    was_let_through(frame, side, end) and frame.man(side).ticks_falling == 0
  }
}

// Whether he fell, and the other man backed off from some tick of the two seconds before that
// began.
pub spec fn backs_off_before_fall(film: Film, side: Side) -> Bool {
  start_of_fall(film, side) is some(fall) and any tick in 0..fall {
    is_within_ms(tick, fall, 2000) and backs_off(film, side, tick, fall)
  }
}

// The same, from the very first tick of those two seconds.
pub spec fn ends_further_back(film: Film, side: Side) -> Bool {
  start_of_fall(film, side) is some(fall)
    and fall > 0
    and backs_off(film, side, max(fall - 2000 / 12, 0), fall)
}

// Whether the other man went at least 20 cm between these two ticks, in the direction that was
// straight away from this one on the first.
spec fn backs_off(film: Film, side: Side, from: Int, to: Int) -> Bool {
  (start, end) = (film.frames[from].man(side.other()), film.frames[to].man(side.other()))
  way = start.position.minus(film.frames[from].man(side).position)
  end.position.minus(start.position).dot(way) >= 20 * cm * way.length()
}

// Whether he lands face down, and wasn't toppling away from a man who had just touched him.
pub spec fn pitched_forward(film: Film, side: Side) -> Bool {
  (man, other) = (film.now().man(side), film.now().man(side.other()))
  man.landing() == :face_down
    and not (film.ends_in_contact() and Glimpse.of(man).lean_toward(other.position) < 0)
}

spec fn start_of_fall(film: Film, side: Side) -> Size? {
  film.frames.find_where(frame => frame.man(side).ticks_falling > 0)
}

// Names the way that a man was beaten, as the referee would.
import json { Json }
import ./balance { Spell }
import ./bout { Bout, Side }
import ./clock { ticks_in }
import ./film { Film }
import ./finish_claims {
  backs_off_before_fall, ends_further_back, pitched_forward, was_let_through_on_his_feet,
  was_pushed_out,
}
import ./glimpse { Glimpse }
import ./ring { cm }
import ./vector { Vector }
import ./wrestler { base_radius, tipping_lean }

// What beat a man may have begun this long before he lost his balance for good, or else before the
// end of the bout.
const lead_up_ticks = ticks_in(1920ms)

// A fall is put down to tired legs once the lean that they can bear is less than this.
const tired_lean_limit = tipping_lean * 9 / 10

// To have given ground, a man has to move back this far, in this long before the other's fall.
const least_retreat = 20 * cm
const retreat_ticks = ticks_in(2s)

pub type Technique =
  | oshidashi
  | okuridashi
  | isamiashi
  | fumidashi
  | oshitaoshi
  | hatakikomi
  | hikiotoshi
  | tsukihiza
  | tsukite
  | koshikudake

pub Technique is Json

// What beat the man on `side`, whose last spell off balance was `spell`.
pub fn Technique.against(film: Film, side: Side, spell: Spell?) -> Technique {
  proved require film.now().man(side).has_stepped_out() or film.now().man(side).has_touched_down()

  // finish_claims.stet says what these mean, and carries them through to the result.
  claim (result is :oshidashi | :okuridashi) == was_pushed_out(film, side)
  claim if result is :okuridashi | :isamiashi | :hatakikomi {
    was_let_through_on_his_feet(film, side)
  }

  claim if result == :hikiotoshi { backs_off_before_fall(film, side) }
  claim if result == :tsukihiza and pitched_forward(film, side) {
    not ends_further_back(film, side)
  }

  loser = film.now().man(side)
  lost_at = if spell is some(Spell { moment, recovery: none }) { moment } else { film.frames.size }
  ending = film.frames[max(lost_at - lead_up_ticks, 0)..]
  was_dodged = ending.any(bout => leans_into_sidestep(bout, side, loser.position))
  if loser.has_stepped_out() { return way_out(was_dodged, film.ends_in_contact()) }
  if loser.lean_limit() < tired_lean_limit { return :koshikudake }
  if was_dodged { return :hatakikomi }

  // A touch at any time in the ending rules this out. Only one at the very end counts as a push.
  if not ending.any(bout => bout.is_in_contact()) { return :tsukite }

  was_knocked_away = is_knocked_away(film, side)
  match loser.landing() {
    :face_up if was_knocked_away => :oshitaoshi
    :face_down if not was_knocked_away and was_given_ground(film, side) => :hikiotoshi
    else => :tsukihiza
  }
}

table way_out(was_dodged: Bool, was_pushed: Bool) -> Technique {
  false | true  => :oshidashi
  true  | true  => :okuridashi
  true  | false => :isamiashi
  false | false => :fumidashi
}

// A sidestep only counts against a man who was still on his feet and leaning toward it, and whose
// `end` lay that way.
fn leans_into_sidestep(bout: Bout, side: Side, end: Vector) -> Bool {
  (man, other) = (Glimpse.of(bout.man(side)), Glimpse.of(bout.man(side.other())))
  bout.man(side.other()).is_sidestepping
    and not man.is_falling
    and man.lean_toward(other.position) > base_radius
    and end.minus(man.position).dot(other.position.minus(man.position)) > 0
}

// Whether he ends the bout leaning away from a man who has just pushed him.
fn is_knocked_away(film: Film, side: Side) -> Bool {
  (loser, winner) = (film.now().man(side), film.now().man(side.other()))
  film.ends_in_contact() and Glimpse.of(loser).lean_toward(winner.position) < 0
}

// Whether he fell, and the other man moved back from him just before that began.
fn was_given_ground(film: Film, side: Side) -> Bool {
  claim if result { backs_off_before_fall(film, side) } else { not ends_further_back(film, side) }

  fall = film.frames.find_where(bout => bout.man(side).is_falling()) else return false
  start = max(fall - retreat_ticks, 0)
  end = film.frames[fall].man(side.other()).position

  // A man who runs on past him moves away from him too, but not the way that was back at the start.
  back = away_from(film.frames[start], side)
  film.frames[start..fall].any(bout => {
    retreat = end.minus(bout.man(side.other()).position)
    is_far_enough(retreat, away_from(bout, side)) and is_far_enough(retreat, back)
  })
}

// The line from this man to the other.
fn away_from(bout: Bout, side: Side) -> Vector {
  bout.man(side.other()).position.minus(bout.man(side).position)
}

fn is_far_enough(retreat: Vector, way: Vector) -> Bool {
  retreat.dot(way) >= least_retreat * way.length()
}

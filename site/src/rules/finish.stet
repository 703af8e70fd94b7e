// Looks back over a bout for how it was decided, and for the moment when balance was lost.
import json { Json }
import ./bout { Bout, Side }
import ./contact
import ./film { Film }
import ./glimpse { Glimpse }
import ./vector { Vector }
import ./wrestler { base_radius, tipping_lean }

// A moving weight takes about this many milliseconds' worth of its speed to stop.
const stopping_ms = 300

// Where a man would have to press on the ground to come to rest, measured from the middle of his
// stance. It counts his lean, his speed, and how much the other man is holding him up or shoving.
pub fn sway(bout: Bout, side: Side) -> Vector {
  man = bout.man(side)
  shove = man.lean_for(contact.force(bout.man(side.other()), man))
  man.lean().plus(man.velocity().times(stopping_ms)).plus(shove)
}

// He's off balance if his soles don't reach that place, so that he has to step or go over.
pub fn is_off_balance(bout: Bout, side: Side) -> Bool {
  bout.man(side).is_falling() or not sway(bout, side).is_within(base_radius)
}

// The tick on which he lost his balance for good. It's none if he still had it at the end.
pub fn balance_lost_at(frames: [Bout], side: Side) -> Size? {
  claim (result is none) == (frames.is_empty() or not is_off_balance(frames[frames.size - 1], side))
  claim if result is some(moment) {
    moment < frames.size
      and (moment == 0 or not is_off_balance(frames[moment - 1], side))
      and every tick in moment..frames.size { is_off_balance(frames[tick], side) }
  }

  var moment = frames.size
  while moment > 0 and is_off_balance(frames[moment - 1], side) {
    invariant moment <= frames.size
    invariant every tick in moment..frames.size { is_off_balance(frames[tick], side) }

    moment -= 1
  }

  if moment < frames.size { moment } else { none }
}

// These are the referee's names for the ways that a bout can end.
pub type Technique =
  | oshidashi
  | okuridashi
  | isamiashi
  | fumidashi
  | oshitaoshi
  | hatakikomi
  | hikiotoshi
  | tsukite
  | koshikudake

pub Technique is Json

// In a tie both men are beaten, and this is about the one who lost his balance first.
pub data Finish { beaten: Side, technique: Technique, moment: Size? }

pub fn Finish.of(film: Film) -> Finish? {
  beaten = match try film.verdict() {
    :won(winner) => winner.other()
    :tied => first_off_balance(film.frames)
  }

  moment = balance_lost_at(film.frames, beaten)

  // What beat him may have begun a little before he lost his balance.
  ending = film.frames[max((moment else film.frames.size) - 100, 0)..]
  Finish { beaten, technique: technique_against(ending, beaten), moment }
}

fn first_off_balance(frames: [Bout]) -> Side {
  east = balance_lost_at(frames, :east) else frames.size
  west = balance_lost_at(frames, :west) else frames.size
  if west < east { :west } else { :east }
}

fn technique_against(ending: [Bout], side: Side) -> Technique {
  last = ending.last() else panic("a film has at least one frame")
  (loser, winner) = (last.man(side), last.man(side.other()))
  was_dodged = ending.any(bout => Glimpse.of(bout.man(side.other())).is_giving_way())
  was_pushed = ending[max(ending.size - 70, 0)..].any(is_in_contact)
  if loser.has_stepped_out() { return way_out(was_dodged, was_pushed) }
  if loser.lean_limit() < tipping_lean * 9 / 10 { return :koshikudake }

  fell_away = was_pushed and Glimpse.of(loser).lean_toward(winner.position) < 0
  way_down(was_dodged, ending.any(is_in_contact), fell_away)
}

fn is_in_contact(bout: Bout) -> Bool { contact.overlap(bout.east, bout.west) > 0 }

table way_out(was_dodged: Bool, was_pushed: Bool) -> Technique {
  false | true  => :oshidashi
  true  | true  => :okuridashi
  true  | false => :isamiashi
  false | false => :fumidashi
}

table way_down(was_dodged: Bool, was_touched: Bool, fell_away: Bool) -> Technique {
  true  | _     | _     => :hatakikomi
  false | false | _     => :tsukite
  false | true  | true  => :oshitaoshi
  false | true  | false => :hikiotoshi
}

// What the other wrestlers learn about a man by watching his bouts.
import json { Json }
import ./bout { Side }
import ./clock { ticks_in }
import ./film { Film }
import ./glimpse { Glimpse }
import ./rival { Opening, opening_ticks }
import ./wrestler { base_radius, heavy_lean }

// Leaning heavily for this many ticks after the opening counts as a habit, and not as an accident.
const noticeable_ticks = 50

// Two men who are going by each other this fast, in millimeters a second, have already parted.
const passing_speed = 200

// It takes a man this many ticks to turn his chest far enough for it to show.
const turning_ticks = 8

// A man may spend this long on a sidestep.
const sidestep_ticks = ticks_in(1.5s)

// What one man was seen to do in one bout.
pub data Habits {
  opening: Opening,
  leaned_hard: Bool = false,
  gave_way: Bool = false,
  kept_away: Bool = false,
}

pub Habits is Json

// This is none until the bout is over, since only completed bouts are studied.
pub fn Habits.seen_in(film: Film, side: Side) -> Habits? {
  claim (result is none) == (film.verdict() is none)

  if film.verdict() is none { return none }
  habits_in(glimpses_in(film, side), glimpses_in(film, side.other()))
}

fn glimpses_in(film: Film, side: Side) -> List<Glimpse> {
  claim result.size == film.frames.size
  claim every tick, frame in film.frames { result[tick] == Glimpse.of(frame.man(side)) }

  film.frames.map(frame => Glimpse.of(frame.man(side)))
}

fn habits_in(seen: [Glimpse], other: [Glimpse]) -> Habits {
  proved require other.size == seen.size

  split = min(opening_ticks, seen.size)
  (early, late) = (seen[..split], seen[split..])
  Habits {
    opening: opening_in(early),
    leaned_hard: late.count(is_leaning_hard) >= noticeable_ticks,
    gave_way: any tick in split..seen.size { is_stepping_aside(seen, other, tick) },
    kept_away: keeps_away(seen, other),
  }
}

type Conduct = avoiding | pushing | neither

// A man who's being driven back isn't seen to push, however he leans.
fn conduct_of(man: Glimpse, other: Glimpse) -> Conduct {
  if man.is_avoiding(other.position) { return :avoiding }
  speed = man.speed_toward(other.position)
  is_holding = speed > -100 and man.lean_toward(other.position) > base_radius
  if speed > 200 or is_holding { :pushing } else { :neither }
}

// He has to avoid the other man for most of the bout, not counting the end of it if he's caught and
// driven out. A sidestep can be most of a short bout, so he also has to keep it up for longer than
// that takes, and the more so if he pushed first, since his speed then carries him on past.
fn keeps_away(seen: [Glimpse], other: [Glimpse]) -> Bool {
  proved require other.size == seen.size

  var conduct = List<Conduct>()
  for tick, man in seen {
    if man.is_falling or other[tick].is_falling { break }
    conduct.push(conduct_of(man, other[tick]))
  }

  start = conduct.find(:avoiding) else return false
  while conduct.last() == some(:neither) { _ = conduct.pop() }
  avoiding = conduct.count(it => it == :avoiding)
  avoiding * 2 > conduct.size
    and avoiding >= sidestep_ticks + 5 * conduct[..start].count(it => it == :pushing)
}

// Studying a bout reveals no more of either man than could be seen of him during it.
pub proof fn studies_only_movement(one: Film, another: Film, side: Side) {
  require one.verdict() is not none, another.verdict() is not none
  require one.frames.size == another.frames.size
  require every tick, frame in one.frames {
    glimpse.look_alike(frame.east, another.frames[tick].east)
      and glimpse.look_alike(frame.west, another.frames[tick].west)
  }

  claim Habits.seen_in(one, side) == Habits.seen_in(another, side)

  prove glimpses_in(one, side) == glimpses_in(another, side)
  prove glimpses_in(one, side.other()) == glimpses_in(another, side.other())
}

// A man's chest also turns as he runs past a sidestep, but then the two were passing before it did.
fn is_stepping_aside(seen: [Glimpse], other: [Glimpse], tick: Int) -> Bool {
  proved require turning_ticks <= tick < seen.size, other.size == seen.size

  before = tick - turning_ticks
  seen[tick].is_turned_aside() and not are_passing(seen[before], other[before])
}

fn are_passing(one: Glimpse, other: Glimpse) -> Bool {
  across = other.position.minus(one.position).direction().turned_right()
  one.velocity.minus(other.velocity).along(across).abs() >= passing_speed
}

fn is_leaning_hard(glimpse: Glimpse) -> Bool {
  glimpse.lean.length() > heavy_lean and not glimpse.is_falling
}

fn opening_in(early: [Glimpse]) -> Opening {
  if early.any(glimpse => glimpse.is_turned_aside()) { return :sidestep }
  if early.any(is_leaning_hard) { :charge } else { :meet }
}

// What a rival makes of the last few bouts that he watched.
pub data Reading {
  bouts: Size,
  opening: Opening?,
  leans_hard: Bool,
  gives_way: Bool,
  keeps_away: Bool = false,
}

// He believes whatever he saw in more than half of the last `memory` bouts.
pub fn Reading.of(watched: [Habits], memory: Size) -> Reading {
  recent = watched[max(watched.size - memory, 0)..]
  half = recent.size / 2
  Reading {
    bouts: recent.size,
    opening: Opening.all.first_where(opening => recent.count(it => it.opening == opening) > half),
    leans_hard: recent.count(it => it.leaned_hard) > half,
    gives_way: recent.count(it => it.gave_way or it.opening == :sidestep) > half,
    keeps_away: recent.count(it => it.kept_away) > half,
  }
}

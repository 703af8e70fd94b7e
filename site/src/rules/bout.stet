// A bout between two wrestlers, and the judging of it.
import ./contact
import ./feet { Hand }
import ./ring { cm }
import ./stance { Build }
import ./vector { Vector, whole }
import ./wrestler { Intent, Wrestler, step_ms }

// East starts on the left.
pub type Side = east | west

pub fn Side.other(self) -> Side {
  if self == :east { :west } else { :east }
}

pub type Verdict = won(Side) | tied

pub type Bout { pub readonly east: Wrestler, pub readonly west: Wrestler }

pub fn Bout.new(east: Build, west: Build) -> Bout {
  Bout {
    east: Wrestler(east, Vector { x: -85 * cm }, facing: Vector { x: whole }),
    west: Wrestler(west, Vector { x: 85 * cm }, facing: Vector { x: -whole }),
  }
}

pub fn Bout.man(self, side: Side) -> Wrestler {
  if side == :east { @east } else { @west }
}

pub fn Bout.tick(self) -> Size { @east.ticks }

pub fn Bout.is_in_contact(self) -> Bool { contact.overlap(@east, @west) > 0 }

// The rule as the rule book has it, with its own numbers, for the claims to be held to.
spec fn is_beaten(man: Wrestler) -> Bool {
  feet = man.stance.feet
  man.ticks_falling >= 44
    or any foot: Hand { feet.is_planted(foot) and is_outside(feet.place(foot)) }
}

spec fn is_outside(place: Vector) -> Bool {
  place.x * place.x + place.y * place.y > 2_275_000 * 2_275_000
}

// This is none while the bout goes on.
pub fn Bout.verdict(self) -> Verdict? {
  claim (result is none) == (not is_beaten(@east) and not is_beaten(@west))
  claim (result == some(:tied)) == (is_beaten(@east) and is_beaten(@west))
  claim every side: Side {
    (result == some(:won(side))) == (is_beaten(@man(side.other())) and not is_beaten(@man(side)))
  }

  // No bout goes on for ever.
  claim if @tick() >= 4044 { result is not none }

  match (has_lost(@east), has_lost(@west)) {
    (false, false) => none
    (false, true) => :won(:east)
    (true, false) => :won(:west)
    (true, true) => :tied
  }
}

fn has_lost(man: Wrestler) -> Bool { man.has_stepped_out() or man.has_touched_down() }

// What holds from any tick of a bout to the next, whatever the two men do.
pub spec fn follows(before: Bout, after: Bout) -> Bool {
  wrestler.follows(before.east, after.east) and wrestler.follows(before.west, after.west)
}

// Plays one tick. A bout stops on the tick when someone is beaten, so the first to go loses, even
// if the other was about to follow him.
pub fn Bout.advance(edit self, east: Intent, west: Intent) {
  spec was_over = is_beaten(old @east) or is_beaten(old @west)
  claim if was_over { identical(self, old self) }
  claim if not was_over { @tick() == old @tick() + 1 and follows(old self, self) }

  // Between them, the two men gain no momentum but what their feet push for.
  claim if not was_over {
    @east.momentum.x + @west.momentum.x
        == old @east.momentum.x + old @west.momentum.x + (@east.push.x + @west.push.x) * step_ms
      and @east.momentum.y + @west.momentum.y
        == old @east.momentum.y + old @west.momentum.y + (@east.push.y + @west.push.y) * step_ms
  }

  // Each man acts on his own intent, and the two feel the same force in opposite directions.
  claim if not was_over {
    spec (one, other) = (old @east, old @west)
    spec touch = contact.overlap(one, other) > 0
    @east
        == one.next(east, other.position, contact.force(one, other).reversed(), is_touching: touch)
      and @west == other.next(west, one.position, contact.force(one, other), is_touching: touch)
  }

  // While they're apart, each man gains only what his own feet push for.
  claim if not was_over and contact.are_apart(old @east, old @west) {
    is_self_propelled(old @east, @east) and is_self_propelled(old @west, @west)
  }

  if @verdict() is not none { return }

  // Both men move from where both were, so neither gains by going first.
  force = contact.force(@east, @west)
  is_touching = @is_in_contact()
  (@east, @west) = (
    @east.next(east, @west.position, force.reversed(), is_touching),
    @west.next(west, @east.position, force, is_touching),
  )
}

spec fn is_self_propelled(before: Wrestler, after: Wrestler) -> Bool {
  after.momentum.x == before.momentum.x + after.push.x * step_ms
    and after.momentum.y == before.momentum.y + after.push.y * step_ms
}

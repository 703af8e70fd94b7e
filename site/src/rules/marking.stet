// How a replay marks each man's balance.
import ./balance { sway }
import ./bout { Bout, Side }
import ./finish { Finish }
import ./ring { cm }
import ./wrestler { Poise, base_radius }

// His lean alone would call a man steady while he's being driven back, since his feet keep under
// him.
pub fn poise_in_replay(finish: Finish, bout: Bout, side: Side) -> Poise {
  // Nobody looks steady unless his soles can hold him.
  claim if result == :steady {
    sway(bout, side).is_within(22 * cm) and bout.man(side).ticks_falling == 0
  }

  // The beaten man is reeling or falling from his moment on, until he steadies himself.
  claim if side == finish.beaten and finish.spell is some(spell) and spell.moment <= bout.tick() {
    result is :reeling | :falling or spell.recovery is some(end) and end <= bout.tick()
  }

  poise = bout.man(side).poise()
  if poise == :falling { return poise }
  if side == finish.beaten and finish.spell is some(spell) and spell.covers(bout.tick()) {
    return :reeling
  }

  if poise == :steady and not sway(bout, side).is_within(base_radius) { :leaning } else { poise }
}

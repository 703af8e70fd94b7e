// How a bout was decided: who was beaten, in what way, and when he lost his balance. What's proved
// of it is in finish_claims.stet.
import ./balance { Spell }
import ./bout { Side }
import ./film { Film }
import ./technique { Technique }

// In a tie both men are beaten, and this is about the one who lost his balance first. He has no
// spell if he's said to have stayed in balance.
pub data Finish { beaten: Side, technique: Technique, spell: Spell? }

pub fn Finish.of(film: Film) -> Finish? {
  claim (result is none) == (film.verdict() is none)
  claim if result is some(finish) { film.verdict() != some(:won(finish.beaten)) }

  beaten = match try film.verdict() {
    :won(winner) => winner.other()
    :tied => if place_in_tie(film, :west) < place_in_tie(film, :east) { :west } else { :east }
  }

  spell = balance.last_spell(film, beaten)
  Finish { beaten, technique: Technique.against(film, beaten, spell), spell }
}

// A man who lost his balance for good comes before one who got it back, and then the earlier does.
fn place_in_tie(film: Film, side: Side) -> (Int, Int) {
  match balance.last_spell(film, side) {
    some(Spell { moment, recovery: none }) => (1, moment)
    some(Spell { moment, recovery: some(_) }) => (2, moment)
    none => (3, 0)
  }
}

// The tick on which he went off balance, if he did.
pub fn Finish.moment(self) -> Size? { @spell?.moment }

// Whether the result says that the man on this side gave way or slipped aside.
pub fn Finish.credits_sidestep_to(self, side: Side) -> Bool {
  side != @beaten and @technique is :okuridashi | :isamiashi | :hatakikomi
}

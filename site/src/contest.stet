// One of the player's bouts. The page hands it his lean for each tick, and has no say in the rest.
import ./card { Card }
import ./rules/film { Film }
import ./rules/finish { Finish }
import ./rules/rival { Rival, decision }
import ./rules/roster { style_of }
import ./rules/wrestler { Intent }

// It keeps its own card, since the tournament moves on as soon as it ends.
pub type Contest {
  pub readonly card: Card,
  pub readonly film: Film,
  rival: Rival,
  pub readonly finish: Finish?,
}
  // What's replayed and reported is this film's own finish, as soon as it has one.
  claim @finish == Finish.of(@film)
  // A rival who never gives way is never said to have, whatever the player does.
  claim if style_of(@card.opponent).never_gives_way() and @finish is some(finish) {
    not finish.credits_sidestep_to(:west)
  }
  // That's because he never starts a sidestep.
  claim if style_of(@card.opponent).never_gives_way() {
    @rival.cannot_sidestep() and every frame in @film.frames { not frame.west.is_sidestepping }
  }

pub fn Contest.new(card: Card) -> Contest {
  claim result.card == card and result.rival == Rival(card.plan) and result.film.frames.size == 1

  film = card.new_film()
  Contest { card, film, rival: Rival(card.plan), finish: Finish.of(film) }
}

// Plays one tick, in which the player does as `intent` says.
pub fn Contest.advance(edit self, intent: Intent) {
  // The rival does just what he decides from the film, in which `intent` has yet to show.
  claim if old @finish is none {
    spec decided = decision(old @rival, old @film, :west)
    @film == advanced(old @film, intent, decided.0) and @rival == decided.1
  }

  claim if old @finish is not none { identical(self, old self) }
  claim @card == old @card

  if @finish is not none { return }
  answer = @rival.decide(@film, :west)
  @film.advance(intent, answer)
  @finish = Finish.of(@film)
}

fn advanced(film: Film, east: Intent, west: Intent) -> Film {
  var after = film
  after.advance(east, west)
  after
}

// Whatever the player is pressing, the rival's body and mind come out of that tick the same.
pub fn is_blind_to_controls(contest: Contest, one: Intent, another: Intent) -> Bool {
  claim result

  var first = contest, second = contest
  first.advance(one)
  second.advance(another)
  first.film.now().west == second.film.now().west and first.rival == second.rival
}

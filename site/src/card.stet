// A card has all that's settled about a bout before it starts.
import ./rules/basho { Basho }
import ./rules/drills { Drill }
import ./rules/film { Film }
import ./rules/rival { Plan }
import ./rules/roster { Rikishi, build_of, player }

// A tournament bout keeps the tournament as it stood beforehand.
pub type Occasion = tournament(Basho) | practice(Drill)

pub type Card {
  pub readonly opponent: Rikishi,
  pub readonly plan: Plan,
  pub readonly occasion: Occasion,
}
  // In a tournament, his plan comes from its completed bouts and from nothing else.
  claim if @occasion is :tournament(basho) { @plan == basho.plan(@opponent, player) }
  // Neither a drill nor what he has studied teaches a man to give way, if he never does.
  claim if roster.style_of(@opponent).never_gives_way() { not @plan.has_sidestep() }

// This is none once the tournament is over.
pub fn Card.next_in(basho: Basho) -> Card? {
  claim (result is none) == (basho.next_pairing() is none)
  claim if result is some(card) and basho.next_pairing() is some(due) {
    card.opponent == due.west and card.occasion == :tournament(basho)
  }

  opponent = (try basho.next_pairing()).west
  Card { opponent, plan: basho.plan(opponent, player), occasion: :tournament(basho) }
}

pub fn Card.for_drill(drill: Drill) -> Card {
  claim result.occasion == :practice(drill)

  Card { opponent: drill.partner, plan: drill.plan(), occasion: :practice(drill) }
}

pub fn Card.new_film(self) -> Film {
  claim result.now().east.stance.build == build_of(player)
  claim result.now().west.stance.build == build_of(@opponent)

  Film(build_of(player), build_of(@opponent))
}

// A card has all that's settled about a bout before it starts.
import ./rules/basho { Basho }
import ./rules/film { Film }
import ./rules/rival { Plan }
import ./rules/roster { Rikishi, build_of, player }

pub data Card { opponent: Rikishi, plan: Plan, basho: Basho }

// This is none once the tournament is over.
pub fn Card.next_in(basho: Basho) -> Card? {
  opponent = (try basho.next_pairing()).west
  Card { opponent, plan: basho.plan(opponent, player), basho }
}

pub fn Card.new_film(self) -> Film { Film(build_of(player), build_of(@opponent)) }

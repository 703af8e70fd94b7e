// The ranks, and how a tournament moves a man through them.
import json { Json }
import ./roster { Rikishi }
import ./schedule { Lineup, Win }

// These run from the lowest to the highest.
pub type Rank =
  | maegashira_4
  | maegashira_3
  | maegashira_2
  | maegashira_1
  | komusubi
  | sekiwake
  | ozeki
  | yokozuna

pub Rank is Json

// An Ozeki is kadoban if his last record was a losing one.
pub data Place { rank: Rank, is_kadoban: Bool = false } where rank == :ozeki or not is_kadoban
pub Place is Json

table steps_for(wins: Size) -> Int {
  0..=1 => -2
  2..=3 => -1
  4..=5 => 1
  else  => 2
}

// His place after a tournament, given his wins in its seven days.
pub fn Place.after(self, wins: Size, took_cup: Bool) -> Place {
  // A winning record never lowers a rank, and a losing one never raises it.
  claim if wins >= 4 { Int(result.rank) >= Int(@rank) } else { Int(result.rank) <= Int(@rank) }

  claim (result.rank == :yokozuna)
    == (@rank == :yokozuna or @rank == :ozeki and took_cup and wins >= 4)
  claim result.is_kadoban == (@rank == :ozeki and not @is_kadoban and wins < 4)
  claim if @rank == :ozeki {
    Int(result.rank) >= Int(Rank.sekiwake)
      and (result.rank == :sekiwake) == (@is_kadoban and wins < 4)
  }

  claim if Int(@rank) < Int(Rank.ozeki) {
    spec steps = if wins >= 6 { 2 } else if wins >= 4 { 1 } else if wins >= 2 { -1 } else { -2 }
    Int(result.rank) == min(max(Int(@rank) + steps, 0), 6)
  }

  steps = steps_for(wins)
  match @rank {
    :yokozuna => self
    :ozeki if steps > 0 => Place { rank: if took_cup { :yokozuna } else { :ozeki } }
    :ozeki if @is_kadoban => Place { rank: :sekiwake }
    :ozeki => Place { rank: :ozeki, is_kadoban: true }
    else => Place { rank: Rank.all[(Int(@rank) + steps).clamp(0, Int(Rank.ozeki))] }
  }
}

// The sheet that has every man's place, in the roster's order.
pub type Banzuke { places: [Place; 8] }
pub Banzuke is Json

// A career starts with one man at each rank, and the player at the bottom.
pub fn Banzuke.new() -> Banzuke {
  var places = [Place { rank: :maegashira_4 }; 8]
  for i, rank in Rank.all { places[i] = Place { rank } }
  Banzuke { places }
}

pub fn Banzuke.place_of(self, rikishi: Rikishi) -> Place { @places[Int(rikishi)] }

pub fn Banzuke.lineup(self) -> Lineup {
  claim every day in 1..schedule.days {
    Int(@place_of(result.rivals[day - 1]).rank) <= Int(@place_of(result.rivals[day]).rank)
  }

  Lineup.by(rikishi => Int(@place_of(rikishi).rank))
}

// Nobody moves until there's a champion, and then all eight do.
pub fn Banzuke.after(self, wins: [Win]) -> Banzuke {
  claim if schedule.champion(wins) is some(champion) {
    every rikishi: Rikishi {
      result.place_of(rikishi)
        == @place_of(rikishi).after(schedule.score_of(wins, rikishi), rikishi == champion)
    }
  } else {
    result == self
  }

  champion = schedule.champion(wins) else return self
  var places = @places
  for rikishi in Rikishi.all {
    places[Int(rikishi)] =
      @place_of(rikishi).after(schedule.score_of(wins, rikishi), rikishi == champion)
  }

  Banzuke { places }
}

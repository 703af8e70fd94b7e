// The player's record: his finished tournaments, and how he has fared against each rival.
import json { Json }
import ./ranks { Rank }
import ./roster { Rikishi, player }
import ./schedule { Win }

// A finished tournament, with the player's rank in it and his wins in its seven days.
pub data Entry { rank: Rank, wins: Size, champion: Rikishi }
pub Entry is Json

pub data Tally { won: Size = 0, lost: Size = 0 }
pub Tally is Json

// It keeps counts and not bouts, so that a long career is still quick to save.
pub type Career {
  // The oldest comes first.
  pub readonly finished: List<Entry> = [],
  // These are in the roster's order.
  tallies: [Tally; 8] = [Tally {}; 8],
}

pub Career is Json

pub fn Career.new() -> Career { Career {} }

pub fn Career.against(self, rival: Rikishi) -> Tally { @tallies[Int(rival)] }

pub fn Career.cups(self) -> Size { @finished.count(entry => entry.champion == player) }

// The career with one more tournament, as far as that has gone. He fights in it at `rank`.
pub fn Career.including(self, wins: [Win], rank: Rank) -> Career {
  claim every rival: Rikishi {
    result.against(rival).won == @against(rival).won + times_beaten(wins, rival, player)
      and result.against(rival).lost == @against(rival).lost + times_beaten(wins, player, rival)
  }

  claim if schedule.champion(wins) is some(champion) {
    result.finished == @finished + [Entry { rank, wins: schedule.score_of(wins, player), champion }]
  } else {
    result.finished == @finished
  }

  var career = self
  for rival in Rikishi.all {
    edit tally = career.tallies[Int(rival)]
    tally.won += wins.count(win => win == Win { winner: player, loser: rival })
    tally.lost += wins.count(win => win == Win { winner: rival, loser: player })
  }

  if schedule.champion(wins) is some(champion) {
    career.finished.push(Entry { rank, wins: schedule.score_of(wins, player), champion })
  }

  career
}

pub spec fn times_beaten(wins: [Win], loser: Rikishi, winner: Rikishi) -> Int {
  wins.count(win => win.winner == winner and win.loser == loser)
}

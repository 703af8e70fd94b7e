// Who fights whom. Everyone meets everyone over seven days, and those who share the most wins then
// fight a playoff. All of it follows from the list of results, and the order of the rivals.
import json { Json }
import ./roster { Rikishi, player }

pub const days = 7
const bouts_a_day = 4
const regular_bouts = days * bouts_a_day

// The player is always on the east side.
pub data Pairing { east: Rikishi, west: Rikishi }

pub data Win { winner: Rikishi, loser: Rikishi }
pub Win is Json

pub fn Win.involves(self, rikishi: Rikishi) -> Bool { @winner == rikishi or @loser == rikishi }

// The seven rivals, in the order that the player meets them.
pub type Lineup { pub readonly rivals: List<Rikishi> }
  claim @rivals.size == days and not @rivals.has(player)
  claim every later in 0..days {
    every earlier in 0..later { @rivals[earlier] != @rivals[later] }
  }

// They go from the lowest to the highest, and equals keep the roster's order.
pub fn Lineup.by(height: pure fn(Rikishi) -> Int) -> Lineup {
  claim every day in 1..days { height(result.rivals[day - 1]) <= height(result.rivals[day]) }

  rivals = Rikishi.all[1..].sorted_by(height)
  Lineup { rivals }
}

// Picture the seven rivals round a table. Each day the player takes on the next one, and the
// others pair off across the table from there.
fn Lineup.pairing(self, bout: Int) -> Pairing {
  (day, offset) = (bout / bouts_a_day, bout % bouts_a_day)
  east = if offset == 0 { player } else { @at(day - offset) }
  Pairing { east, west: @at(day + offset) }
}

fn Lineup.at(self, seat: Int) -> Rikishi { @rivals[seat.floor_mod(days)] }

// This is none once there's a champion.
pub fn next_pairing(wins: [Win], lineup: Lineup) -> Pairing? {
  claim result is none or champion(wins) is none
  claim if result is some(Pairing { east, west }) { east != west and west != player }
  claim if result is some(Pairing { east, west }) {
    not is_knocked_out(wins, east) and not is_knocked_out(wins, west)
  }

  if wins.size < regular_bouts { return lineup.pairing(wins.size) }

  // In a playoff, those who have fought least go next.
  waiting = contenders(wins).sorted_by(rikishi => playoff(wins).count(win => win.involves(rikishi)))
  [one, other, ..] = waiting else return none
  if other == player {
    Pairing { east: other, west: one }
  } else {
    Pairing { east: one, west: other }
  }
}

// The day of the next bout, from 1. It's none once the seven days are over.
pub fn day_after(wins: [Win]) -> Int? {
  if wins.size < regular_bouts { wins.size / bouts_a_day + 1 } else { none }
}

pub fn champion(wins: [Win]) -> Rikishi? {
  if wins.size >= regular_bouts and contenders(wins) is [only] { only } else { none }
}

// One man's bouts, without the playoff. Each is true if he won it.
pub fn stars_of(wins: [Win], rikishi: Rikishi) -> List<Bool> {
  regular = wins[..min(wins.size, regular_bouts)]
  regular.filter(win => win.involves(rikishi)).map(win => win.winner == rikishi)
}

pub fn score_of(wins: [Win], rikishi: Rikishi) -> Size { stars_of(wins, rikishi).count(won => won) }

pub fn playoff(wins: [Win]) -> [Win] { wins[min(wins.size, regular_bouts)..] }

// Those with the best score who haven't lost in the playoff.
fn contenders(wins: [Win]) -> List<Rikishi> {
  best = Rikishi.all.map(rikishi => score_of(wins, rikishi)).max() else 0
  Rikishi.all.filter(rikishi => {
    score_of(wins, rikishi) == best and not playoff(wins).any(win => win.loser == rikishi)
  })
}

spec fn is_knocked_out(wins: [Win], rikishi: Rikishi) -> Bool {
  any i in regular_bouts..wins.size { wins[i].loser == rikishi }
}

// Each bout of a playoff knocks out one more man.
pub spec fn most_bouts_left(wins: [Win]) -> Int {
  claim result >= 0

  max(regular_bouts - wins.size, 0)
    + Rikishi.all.count(rikishi => not is_knocked_out(wins, rikishi))
}

// Every win brings the end nearer, even in a save that was changed by hand.
pub proof fn each_win_counts_down(wins: [Win], win: Win) {
  require not is_knocked_out(wins, win.loser)
  claim most_bouts_left(wins + [win]) < most_bouts_left(wins)
}

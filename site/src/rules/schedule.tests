const roster_order = Lineup.by(_ => 0)

// Plays a whole tournament, in which each bit of `upsets` gives one bout to the west side.
fn played_out(upsets: u64, lineup: Lineup = roster_order) -> List<Win> {
  var wins = List<Win>()
  while next_pairing(wins, lineup) is some(Pairing { east, west }) {
    expect west != player and east != west and champion(wins) is none
    is_upset = (upsets >> wins.size) % 2 == 1
    wins.push(
      if is_upset { Win { winner: west, loser: east } } else { Win { winner: east, loser: west } }
    )
  }

  wins
}

test "everyone fights once a day, and meets everyone else once" (heights: [u8; 8]) {
  lineup = Lineup.by(rikishi => Int(heights[Int(rikishi)]))
  wins = played_out(0, lineup: lineup)[..28].list()
  expect wins.filter(win => win.involves(player)).map(win => win.loser) == lineup.rivals
  for one in Rikishi.all {
    expect wins.chunks(4).all(day => day.count(win => win.involves(one)) == 1)
    for other in Rikishi.all {
      expect one == other or wins.count(win => win.involves(one) and win.involves(other)) == 1
    }
  }
}

test "a man who wins every bout is champion without a playoff" {
  wins = played_out(0)
  expect wins.size == 28 and champion(wins) == player and score_of(wins, player) == 7
  expect day_after(wins[..3]) == 1 and day_after(wins[..4]) == 2 and day_after(wins) is none
}

test "the champion has the most wins, and all who share them but him lose in the playoff" (
  seed: u32,
) {
  wins = played_out(u64(seed) *% 0x9e37_79b9_7f4a_7c15)
  winner = champion(wins) else panic("the tournament is over")
  best = wins[..28].count(win => win.winner == winner)

  // So the cup never goes with a losing record, which couldn't raise a rank.
  expect best >= 4
  for rikishi in Rikishi.all {
    score = wins[..28].count(win => win.winner == rikishi)
    playoff_losses = wins[28..].count(win => win.loser == rikishi)
    expect score <= best and score_of(wins, rikishi) == score
    expect playoff_losses == (if score == best and rikishi != winner { 1 } else { 0 })
  }
}

test "in a playoff, nobody fights again while another man waits for his first bout" {
  // The player loses every bout, and each rival beats the three who come after him round the table.
  var wins = List<Win>()
  while next_pairing(wins, roster_order) is some(Pairing { east, west }) {
    is_east_win = east != player and (Int(west) - Int(east)).floor_mod(7) <= 3
    wins.push(
      if is_east_win {
        Win { winner: east, loser: west }
      } else {
        Win { winner: west, loser: east }
      }
    )
  }

  expect playoff(wins).size == 6
  expect Rikishi.all[1..].all(rikishi => playoff(wins)[..4].any(win => win.involves(rikishi)))
  expect Rikishi.all.all(rikishi => playoff(wins)[..3].count(win => win.involves(rikishi)) <= 1)
}

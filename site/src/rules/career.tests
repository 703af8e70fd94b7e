import ./results

test "a bout is in the record as soon as it ends, and a tournament once it has a champion" {
  wins = results.upsets()
  first_day = Career().including(wins[..4], :maegashira_4)
  expect first_day.finished == [] and first_day.cups() == 0
  expect first_day.against(:mochiyama) == Tally { won: 1 }
  expect first_day.against(:inoshishi) == Tally {}

  whole = Career().including(wins, :maegashira_4)
  expect whole.finished == [Entry { rank: :maegashira_4, wins: 7, champion: player }]
  expect whole.cups() == 1 and Rikishi.all[1..].all(it => whole.against(it) == Tally { won: 1 })
}

test "a playoff counts against a rival, but not in the tournament's wins" {
  var wins = results.seven_days((east, west) => {
    if east == player { west != :yanagi } else { Int(east) > Int(west) }
  })

  wins.push(Win { winner: :shirotaka, loser: player })
  career = Career().including(results.upsets(), :maegashira_4).including(wins, :maegashira_2)
  expect career.finished[1] == Entry { rank: :maegashira_2, wins: 6, champion: :shirotaka }
  expect career.against(:shirotaka) == Tally { won: 2, lost: 1 }
  expect career.against(:yanagi) == Tally { won: 1, lost: 1 } and career.cups() == 1
}

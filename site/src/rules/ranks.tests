import ./results

const ozeki = Place { rank: :ozeki }
const kadoban = Place { rank: :ozeki, is_kadoban: true }

fn rank_after(rank: Rank, wins: Size) -> Rank { Place { rank }.after(wins, false).rank }

test "the player starts at the bottom, and the rivals fill the rest" {
  expect Rikishi.all.map(rikishi => Banzuke().place_of(rikishi))
    == Rank.all.map(rank => Place { rank })
  expect Banzuke().place_of(roster.player).rank == :maegashira_4
  expect Banzuke().place_of(:kaminari) == ozeki and Banzuke().place_of(:shirotaka).rank == :yokozuna
}

test "each number of wins moves a man by its own steps" {
  expect List.filled_by(8, wins => rank_after(:maegashira_1, wins)) == [
    :maegashira_3, :maegashira_3, :maegashira_2, :maegashira_2,
    :komusubi, :komusubi, :sekiwake, :sekiwake,
  ]
}

test "the steps stop at Maegashira 4 and at Ozeki, even with the cup" {
  expect rank_after(:maegashira_3, 0) == :maegashira_4
  expect Place { rank: :sekiwake }.after(7, true) == ozeki
  expect ozeki.after(6, false) == ozeki
}

test "an Ozeki who takes the cup becomes Yokozuna, and never drops" {
  expect ozeki.after(7, true) == Place { rank: :yokozuna }
  expect kadoban.after(5, true) == Place { rank: :yokozuna }
  expect Place { rank: :yokozuna }.after(0, false) == Place { rank: :yokozuna }
}

test "an Ozeki drops only after two losing records in a row" {
  expect ozeki.after(each(0, 3), false) == kadoban
  expect kadoban.after(4, false) == ozeki
  expect kadoban.after(each(0, 3), false) == Place { rank: :sekiwake }
}

test "all eight move once there's a champion, and nobody does before" {
  wins = results.upsets()
  expect Rikishi.all.map(rikishi => schedule.score_of(wins, rikishi)) == [7, 4, 1, 6, 1, 3, 3, 3]
  expect Banzuke().after(wins[..27]) == Banzuke()
  expect Banzuke().after(wins).places == [
    Place { rank: :maegashira_2 },
    Place { rank: :maegashira_2 },
    Place { rank: :maegashira_4 },
    Place { rank: :sekiwake },
    Place { rank: :maegashira_2 },
    Place { rank: :komusubi },
    kadoban,
    Place { rank: :yokozuna },
  ]
}

test "a playoff has to be over before anyone moves, and its wins are no steps" {
  // The player, Kaminari and Shirotaka beat each other in a circle, and everyone else.
  circle: List<(Rikishi, Rikishi)> = [
    (:aozora, :shirotaka), (:shirotaka, :kaminari), (:kaminari, :aozora),
  ]
  var wins = results.seven_days((one, other) => {
    not circle.has((other, one)) and (one == :aozora or Int(one) > Int(other))
  })

  wins.push(Win { winner: :aozora, loser: :kaminari })
  expect Banzuke().after(wins) == Banzuke()
  wins.push(Win { winner: :aozora, loser: :shirotaka })
  expect Banzuke().after(wins).place_of(:aozora).rank == :maegashira_2
  expect Banzuke().after(wins).place_of(:kaminari) == ozeki
}

test "the player meets his rivals from the lowest rank up, and equals in the roster's order" {
  expect Banzuke().lineup().rivals == Rikishi.all[1..]
  expect Banzuke().after(results.upsets()).lineup().rivals
    == [:inoshishi, :mochiyama, :iwakabe, :kitsunebi, :yanagi, :kaminari, :shirotaka]
}

import random
import ./career { Entry, Tally }
import ./feet
import ./finish { Finish }
import ./results
import ./saves { save_of }
import ./vector { Vector }
import ./wrestler { Intent }
import ./scripted { charge, play }

test "a win is scored, and the rest of the day is fought" {
  var basho = Basho()
  basho.record(play(charge, :stand))
  basho.play_rivals()
  expect basho.wins.size == 4 and basho.wins[0] == Win { winner: player, loser: :mochiyama }
  expect basho.next_pairing() == Pairing { east: player, west: :inoshishi }
}

test "a tie is fought again, though it's studied" {
  var basho = Basho()
  basho.record(play(:back_away, :back_away))
  basho.play_rivals()
  expect basho.wins.is_empty() and basho.habits_of(player).size == 1
  expect basho.next_pairing() == Pairing { east: player, west: :mochiyama }
}

test "a rival plans against the man he's about to meet, and not against himself" {
  var basho = Basho()
  basho.record(play(charge, :stand))
  expect basho.plan(:yanagi, player).opening == :sidestep
  expect basho.plan(:yanagi, :mochiyama).opening == :charge
}

test "a tournament reaches a champion, and reads back as it was saved" {
  script = each(charge, :stand, :push(600, true))
  var basho = Basho()
  while basho.next_pairing() is some(Pairing { west, .. }) {
    basho.record(scripted.against_rival(script, basho.plan(west, player), build: build_of(west)))
    basho.play_rivals()
  }

  expect schedule.champion(basho.wins) is not none
  expect json.decode<Basho>(json.encode(basho)) == basho
}

test "however wildly the player moves, a bout ends and can be scored" (
  moves: List<(i8, i8, Bool)>,
  west: Rikishi,
) {
  var basho = Basho()
  var film = Film(build_of(player), build_of(west))
  var opponent = rival.Rival(basho.plan(west, player))
  while film.verdict() is none {
    (x, y, is_sinking) = moves.get(film.frames.size / 20) else (0, 0, false)
    film.advance(
      Intent { lean: Vector { x, y }.times(12), is_sinking },
      opponent.decide(film, :west),
    )
  }

  basho.record(film)
  expect basho.sightings.size == 2 and Finish.of(film) is not none
}

test "no two rivals tie when they fight in their usual way" {
  (east, west) = (each(Rikishi.all[1..]), each(Rikishi.all[1..]))
  expect east == west or usual_bout(east, west).verdict() is some(:won(_))
}

const tying_pair = Pairing { east: :yanagi, west: :kitsunebi }

// A search found that these two tie, given this to study and this timing.
fn before_rivals_tie() -> Basho {
  var wins = List<Win>()
  while schedule.next_pairing(wins, Banzuke().lineup()) is some(due) and due != tying_pair {
    wins.push(Win { winner: due.east, loser: due.west })
  }

  habits = Habits { opening: :meet, leaned_hard: true, gave_way: true }
  sightings = [Sighting { rikishi: :yanagi, habits }, Sighting { rikishi: :kitsunebi, habits }]
  Basho { wins, sightings, latest_ticks: 2893 }
}

test "two rivals who tie study that bout, and fight again" {
  before = before_rivals_tie()
  var basho = copy before
  basho.settle(tying_pair)
  expect basho.wins.size == before.wins.size + 1 and basho.habits_of(:yanagi).size == 3

  // Both charged in the tie. Kitsunebi answers that, but Yanagi remembers two starts that differ.
  expect basho.habits_of(:kitsunebi).map(it => it.opening) == [:meet, :charge, :sidestep]
  expect basho.habits_of(:yanagi).map(it => it.opening) == [:meet, :charge, :meet]
  expect basho.latest_ticks != usual_bout(:yanagi, :kitsunebi).now().tick()
}

test "two rivals who have tied too often settle it in their usual way" {
  before = before_rivals_tie()
  var basho = copy before
  basho.settle(tying_pair, most_ties: 1)
  expect basho.wins.size == before.wins.size + 1 and basho.habits_of(:yanagi).size == 3
  expect basho.latest_ticks == usual_bout(:yanagi, :kitsunebi).now().tick()
}

test "the rivals catch up from any save, even one that was changed by hand" (saved: Basho) {
  var played = copy saved
  played.play_rivals()
  expect played.next_pairing() is none or played.next_pairing()?.east == player
}

test "each rival studies as many bouts as he can remember, and those are the latest" {
  openings: List<rival.Opening> = [:meet, :meet, :meet, :meet, :meet, :charge, :sidestep, :sidestep]
  basho = Basho {
    sightings: openings.map(opening => Sighting { rikishi: player, habits: Habits { opening } }),
  }

  readings = Rikishi.all[1..].map(rikishi => basho.reading(rikishi, player))
  expect readings.map(it => it.bouts) == [1, 1, 2, 3, 1, 3, 6]
  expect readings[..6].all(it => it.opening is some(:sidestep)) and readings[6].opening is none
}

test "two rivals each plan against what they've seen of the other" {
  sightings = [
    Sighting { rikishi: :shirotaka, habits: Habits { opening: :charge } },
    Sighting { rikishi: :inoshishi, habits: Habits { opening: :sidestep } },
  ]

  var basho = Basho { wins: [Win { winner: player, loser: :mochiyama }], sightings }
  basho.play_rivals()

  // Shirotaka waits for the sidestep. Inoshishi can only answer a charge with another.
  expect basho.habits_of(:shirotaka).map(it => it.opening) == [:charge, :meet]
  expect basho.habits_of(:inoshishi).map(it => it.opening) == [:sidestep, :charge]
}

test "a tournament that has been erased was started over, and one with another bout has moved on" {
  var played = Basho()
  played.record(play(charge, :stand))
  expect played.change_since(Basho()) == some(:moved_on)
  expect Basho().change_since(played) == some(:started_over)
}

fn next_after(basho: Basho) -> Basho { basho.following() else panic("it has a champion") }

test "the next tournament starts at the new ranks, and only once this one has a champion" {
  expect Basho { wins: results.upsets()[..27] }.following() is none
  first = Basho { wins: results.upsets() }
  second = next_after(first)
  expect second.number() == 2 and second.wins == [] and second.following() is none
  expect second.next_pairing() == Pairing { east: player, west: :inoshishi }
  for basho in [first, second] {
    expect basho.latest_banzuke().place_of(player).rank == :maegashira_2
    expect basho.highest_rank() == :maegashira_2
    expect basho.career().finished == [Entry { rank: :maegashira_4, wins: 7, champion: player }]
  }
}

test "each man's study carries over, and no more of it is kept than someone remembers" (
  sightings: List<Sighting>,
) {
  first = Basho { wins: results.upsets(), sightings: sightings + sightings.reversed() + sightings }
  second = next_after(first)
  for of in Rikishi.all {
    expect second.habits_of(of).size <= 6
    expect Rikishi.all.all(by => second.reading(by, of) == first.reading(by, of))
  }
}

test "a tournament that has been followed by another has moved on, though it has fewer sightings" {
  seen = Sighting { rikishi: player, habits: Habits { opening: :meet } }
  last_day = Basho { wins: results.upsets()[..24], sightings: List.filled(48, seen) }
  second = next_after(Basho { ..last_day, wins: results.upsets() })
  expect second.change_since(last_day) == some(:moved_on)
  expect second.restarted().change_since(last_day) == some(:started_over)
  expect Basho().change_since(second) == some(:started_over)
}

// The model keeps every bout of the career, and each rank that the player has held.
test "through a career, the record agrees with a plain list of its bouts" (seed: u32) {
  var luck = random.new(seed), basho = Basho()
  var bouts = List<Win>(), entries = List<Entry>(), held: List<Rank> = [:maegashira_4]
  while entries.size < 6 {
    Pairing { east, west } = basho.next_pairing() else panic("it has no champion yet")
    (winner, loser) = if luck.below(5) < 3 { (east, west) } else { (west, east) }
    bouts.push(Win { winner, loser })
    basho.wins.push(Win { winner, loser })
    if schedule.champion(basho.wins) is some(champion) {
      wins = basho.wins[..28].count(win => win.winner == player)
      entries.push(Entry { rank: held[held.size - 1], wins, champion })
      expect basho.career().finished == entries
      basho = json.decode<Basho>(json.encode(next_after(basho)))
      held.push(basho.banzuke.place_of(player).rank)
    }

    career = basho.career()
    expect career.finished == entries and basho.number() == entries.size + 1
    expect held.max_by(rank => Int(rank)) == basho.highest_rank()
    expect career.against(west) == Tally {
      won: bouts.count(win => win.winner == player and win.loser == west),
      lost: bouts.count(win => win.winner == west and win.loser == player),
    }
  }
}

test "a man who only goes round his rivals beats the first, and then has three losing records" {
  set_time_limit(120s)
  hand = each(feet.Hand.all)
  var basho = Basho()
  for _ in 0..3 {
    while basho.next_pairing() is some(Pairing { west, .. }) {
      expect basho.reading(west, player).keeps_away == (basho.habits_of(player).size > 0)
      basho.record(scripted.circling(hand, basho.plan(west, player), build_of(west)))
      basho.play_rivals()
    }

    expect basho.number() > 1 or basho.wins[0] == Win { winner: player, loser: :mochiyama }
    expect schedule.score_of(basho.wins, player) < 4
    basho = next_after(basho)
  }
}

test "a save may leave out whatever is as in a new career" {
  for (short, full) in [
    (`{}`, save_of()),
    (`{"restarts": 1, "earlier": {}}`, save_of(restarts: 1)),
    (
      `{"sightings": [{"rikishi": "aozora", "habits": {"opening": "sidestep"}}]}`,
      save_of(sightings: [saves.seen(:aozora, :sidestep)]),
    ),
  ] {
    expect json.encode(json.decode<Basho>(short)) == full
  }
}

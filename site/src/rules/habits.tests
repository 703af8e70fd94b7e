import ./feet { Hand }
import ./rival { Plan }
import ./roster { Rikishi, build_of, style_of }
import ./scripted { average, charge, play }
import ./vector { Share, Vector }

fn east_habits(east: scripted.Script, west: scripted.Script) -> Habits? {
  Habits.seen_in(play(east, west), :east)
}

test "a bout that isn't over shows no habits" {
  expect Habits.seen_in(Film(average, average), :east) is none
}

test "each opening is recognized, whatever the other man does" {
  other = each(charge, :push(550, true), :sidestep(0, 0))
  expect east_habits(charge, other)?.opening == some(:charge)
  expect east_habits(:push(550, true), other)?.opening == some(:meet)
  expect east_habits(:sidestep(0, 0), other)?.opening == some(:sidestep)
}

test "leaning hard and giving way are noticed after the opening" {
  film = play(charge, :sidestep(1000, 200))
  expect Habits.seen_in(film, :east) == Habits { opening: :charge, leaned_hard: true }
  expect Habits.seen_in(film, :west)
    == Habits { opening: :charge, leaned_hard: true, gave_way: true }
  expect east_habits(:push(400, false), :stand) == Habits { opening: :meet }
}

test "a man who charges straight past a sidestep isn't remembered as giving way" {
  expect east_habits(:go_straight(1000, true), :sidestep(1000, 200))
    == Habits { opening: :charge, leaned_hard: true }
}

test "a sidestep at the instant of a collision is noticed" {
  expect east_habits(:sidestep(140, 67), :push(998, false))?.gave_way == true
}

test "a man who never changes his lean is never seen to sidestep, whatever the rival does" (
  effort: Share,
  is_sinking: Bool,
  rival: Rikishi,
  reading: Reading,
  whim: u16,
) {
  plan = style_of(rival).plan(reading, whim)
  film = scripted.against_rival(:go_straight(effort, is_sinking), plan, build: build_of(rival))
  expect Habits.seen_in(film, :east)
    is some(Habits { opening: :charge | :meet, gave_way: false, .. })
}

test "a man who steps aside from a push is always seen to give way" (
  effort: Share,
  other_effort: Share,
  is_sinking: Bool,
  delay: u8,
) {
  at = opening_ticks + Int(delay)
  film = play(:sidestep(effort, at), :push(other_effort, is_sinking))

  // It takes a few ticks to show, and he may be beaten first.
  if film.frames.get(at + 12) is some(bout) and not bout.east.is_falling() {
    expect Habits.seen_in(film, :east)?.gave_way == true
  }
}

const charged = Habits { opening: :charge, leaned_hard: true }
const dodged = Habits { opening: :sidestep }

test "a rival believes what he saw in most of the bouts that he remembers" {
  watched = [charged, charged, dodged]
  expect Reading.of(watched, 3)
    == Reading { bouts: 3, opening: :charge, leans_hard: true, gives_way: false }
  expect Reading.of(watched, 2)
    == Reading { bouts: 2, opening: none, leans_hard: false, gives_way: false }
  expect Reading.of(watched, 1)
    == Reading { bouts: 1, opening: :sidestep, leans_hard: false, gives_way: true }
  expect Reading.of([], 3)
    == Reading { bouts: 0, opening: none, leans_hard: false, gives_way: false }
}

fn is_seen_keeping_away(film: Film) -> Bool { Habits.seen_in(film, :east)?.kept_away == true }

test "a man who goes round his rival is seen to keep away, and the rival isn't" {
  (hand, rival) = (each(Hand.all), each(Rikishi.all[1..]))
  film = scripted.circling(hand, style_of(rival).usual_plan, build_of(rival))
  expect is_seen_keeping_away(film) and Habits.seen_in(film, :west)?.kept_away == false
}

test "a man who backs away is seen to keep away, and one who's driven back isn't" {
  expect is_seen_keeping_away(play(:back_away, :stand))
  expect not is_seen_keeping_away(
    play(each(:stand, :push(400, false)), each(charge, :push(600, true)))
  )
}

test "neither a push nor a single sidestep out of one is keeping away, whatever the rival does" (
  effort: Share,
  delay: u8,
  rival: Rikishi,
  reading: Reading,
  whim: u16,
) {
  plan = style_of(rival).plan(reading, whim)
  push = max(effort, 400)
  scripts: List<scripted.Script> = [:push(push, true), :sidestep(push, 30 + Int(delay))]
  for script in scripts {
    expect not is_seen_keeping_away(scripted.against_rival(script, plan, build: build_of(rival)))
  }
}

test "a man whose speed carries him on past his one sidestep isn't keeping away" {
  plan = Plan { ..style_of(:mochiyama).usual_plan, is_stalking: true }
  film = scripted.against_rival(:sidestep(812, 30), plan, build: build_of(:mochiyama))
  expect not is_seen_keeping_away(film)
}

test "a sidestep that drops a charge at the start isn't keeping away" {
  film = play(:sidestep(0, 0), charge)
  expect film.now().west.has_touched_down() and not is_seen_keeping_away(film)
}

// Two men stand face to face, and the first does each of these things for so many ticks.
fn keeps_away_by(spells: List<(Conduct, Size)>) -> Bool {
  still = Glimpse {
    position: Vector {},
    velocity: Vector {},
    lean: Vector {},
    twist: 0,
    is_falling: false,
  }

  seen = spells.flat_map(((conduct, ticks)) => List.filled(ticks, match conduct {
    :avoiding => Glimpse { ..still, twist: -1000 }
    :pushing => Glimpse { ..still, lean: Vector { x: 300_000 } }
    :neither => Glimpse { ..still, lean: Vector { x: 300_000 }, velocity: Vector { x: -400 } }
  }))

  keeps_away(seen, List.filled(seen.size, Glimpse { ..still, position: Vector { x: 900_000 } }))
}

test "keeping away takes longer than a sidestep, and most of the bout until he's caught" {
  expect keeps_away_by([(:avoiding, 125)]) and not keeps_away_by([(:avoiding, 124)])
  expect keeps_away_by([(:pushing, 40), (:avoiding, 325)])
  expect not keeps_away_by([(:pushing, 40), (:avoiding, 324)])
  expect keeps_away_by([(:avoiding, 200), (:pushing, 199), (:neither, 900)])
  expect not keeps_away_by([(:avoiding, 200), (:neither, 199), (:pushing, 1)])
  expect not keeps_away_by([]) and not keeps_away_by([(:neither, 500)])
}

test "keeping away is believed like any other habit" {
  circled = Habits { opening: :sidestep, kept_away: true }
  expect Reading.of([circled, circled, dodged], 3).keeps_away
  expect not Reading.of([circled, circled, dodged], 2).keeps_away
  expect Reading.of([dodged, dodged, circled], 1).keeps_away
}

// If he opened with a sidestep, he would walk along beside the other man, whose chest turns to him.
test "a man who walks straight at a stalker isn't remembered as giving way" {
  reading = Reading {
    bouts: 0,
    opening: none,
    leans_hard: false,
    gives_way: false,
    keeps_away: true,
  }

  plan = style_of(:kitsunebi).plan(reading, 2)
  film = scripted.against_rival(:go_straight(490, true), plan, build: build_of(:kitsunebi))
  expect Habits.seen_in(film, :east)?.gave_way == false
}

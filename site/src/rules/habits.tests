import ./roster { Rikishi, build_of, style_of }
import ./scripted { average, charge, play }
import ./vector { Share }

fn east_habits(east: scripted.Script, west: scripted.Script) -> Habits? {
  Habits.seen_in(play(east, west), :east)
}

test "a bout that isn't over shows no habits" {
  expect Habits.seen_in(Film(average, average), :east) is none
}

test "each opening is recognized, whatever the other man does" {
  other = each(charge, :push(550, true), :sidestep(0, 0))
  expect east_habits(charge, other)?.opening == some(:charge)
  expect east_habits(:push(550, true), other)?.opening == some(:meet)
  expect east_habits(:sidestep(0, 0), other)?.opening == some(:sidestep)
}

test "leaning hard and giving way are noticed after the opening" {
  film = play(charge, :sidestep(1000, 200))
  expect Habits.seen_in(film, :east) == Habits { opening: :charge, leaned_hard: true }
  expect Habits.seen_in(film, :west)
    == Habits { opening: :charge, leaned_hard: true, gave_way: true }
  expect east_habits(:push(400, false), :stand) == Habits { opening: :meet }
}

test "a man who charges straight past a sidestep isn't remembered as giving way" {
  expect east_habits(:go_straight(1000, true), :sidestep(1000, 200))
    == Habits { opening: :charge, leaned_hard: true }
}

test "a sidestep at the instant of a collision is noticed" {
  expect east_habits(:sidestep(140, 67), :push(998, false))?.gave_way == true
}

test "a man who never changes his lean is never seen to sidestep, whatever the rival does" (
  effort: Share,
  is_sinking: Bool,
  rival: Rikishi,
  reading: Reading,
  whim: u16,
) {
  plan = style_of(rival).plan(reading, whim)
  film = scripted.against_rival(:go_straight(effort, is_sinking), plan, build: build_of(rival))
  expect Habits.seen_in(film, :east)
    is some(Habits { opening: :charge | :meet, gave_way: false, .. })
}

test "a man who steps aside from a push is always seen to give way" (
  effort: Share,
  other_effort: Share,
  is_sinking: Bool,
  delay: u8,
) {
  at = opening_ticks + Int(delay)
  film = play(:sidestep(effort, at), :push(other_effort, is_sinking))

  // It takes a few ticks to show, and he may be beaten first.
  if film.frames.get(at + 12) is some(bout) and not bout.east.is_falling() {
    expect Habits.seen_in(film, :east)?.gave_way == true
  }
}

const charged = Habits { opening: :charge, leaned_hard: true }
const dodged = Habits { opening: :sidestep }

test "a rival believes what he saw in most of the bouts that he remembers" {
  watched = [charged, charged, dodged]
  expect Reading.of(watched, 3)
    == Reading { bouts: 3, opening: :charge, leans_hard: true, gives_way: false }
  expect Reading.of(watched, 2)
    == Reading { bouts: 2, opening: none, leans_hard: false, gives_way: false }
  expect Reading.of(watched, 1)
    == Reading { bouts: 1, opening: :sidestep, leans_hard: false, gives_way: true }
  expect Reading.of([], 3)
    == Reading { bouts: 0, opening: none, leans_hard: false, gives_way: false }
}

import ./balance { sway }
import ./ring
import ./scripted { Script, average, charge, finish_of, play }
import ./wrestler { base_radius, tipping_lean }

test "a bout that isn't over has no finish" { expect Finish.of(Film(average, average)) is none }

test "a man who's driven out lost his balance when he was hit" {
  frames = play(charge, :stand).frames
  hit = frames.find_where(bout => bout.is_in_contact()) else panic("they never met")
  finish = finish_of(charge, :stand)
  expect finish.beaten == :west and finish.technique == :oshidashi
  expect finish.moment() is some(moment) and hit <= moment <= hit + 10
}

test "a man who's let through lost his balance just after the other gave way" {
  finish = finish_of(charge, :sidestep(1000, 250))
  expect finish.beaten == :east and finish.technique == :hatakikomi
  expect finish.moment() is some(moment) and 250 < moment < 310
}

test "a man who steps forward and is then driven back didn't lose his balance by stepping" {
  hit = play(charge, :push(480, true)).frames.find_where(bout => bout.is_in_contact())
    else panic("they never met")
  expect finish_of(charge, :push(480, true)).moment() is some(moment) and moment >= hit
}

test "a charge that meets nobody isn't off balance from its first step" {
  expect finish_of(charge, :sidestep(0, 0)).moment() is some(moment) and moment > 30
}

test "a tie replays the man who lost his balance first, on either side" {
  // The man who swerves goes off balance at tick 49, and the one who charges at tick 66.
  swerve: Script = :swerve(600, false)
  expect play(charge, swerve).verdict() is some(:tied)
  expect finish_of(charge, swerve)
    is Finish { beaten: :west, spell: some(Spell { moment: 49, .. }), .. }
  expect finish_of(swerve, charge)
    is Finish { beaten: :east, spell: some(Spell { moment: 49, .. }), .. }
  expect balance.last_spell(play(charge, swerve), :east) == Spell { moment: 66 }
}

test "a tie in which both lost their balance together replays the player" {
  expect finish_of(:back_away, :back_away) is Finish { beaten: :east, spell: some(_), .. }
}

test "a man who has his balance back when he's pushed out is shown his last spell without it" {
  expect finish_of(:stand, :sidestep(1000, 150))
    == Finish { beaten: :east, technique: :oshidashi, spell: Spell { moment: 178, recovery: 211 } }
}

test "a spell counts only if some of it was in his last second" {
  // These two were last off balance 0.95 s and 1.24 s before they were pushed out.
  expect finish_of(:push(0, false), :sidestep(1000, 120)).moment() == 153
  expect finish_of(:push(-200, false), :sidestep(800, 170))
    is Finish { technique: :oshidashi, spell: none, .. }
}

test "a man who runs out barely beyond the reach of a step has a moment" {
  film = play(:go_straight(782, false), :sidestep(600, 130))
  expect tipping_lean < sway(film.now(), :east).length() < tipping_lean + 2 * ring.mm
  expect Finish.of(film) is some(Finish { beaten: :east, spell: some(_), .. })
}

test "a man who runs out is off balance only once no step could stop him" {
  film = scripted.run_over_edge()
  moment = Finish.of(film)?.moment() else panic("he lost his balance")
  expect not sway(film.frames[moment], :east).is_within(tipping_lean)

  // A man who was being driven out would already have been off balance.
  expect sway(film.frames[moment - 1], :east).length() > 3 * base_radius
}

import ../pace
import ./ring
import ./rival
import ./roster { build_of, style_of }
import ./scripted { Script, average, charge, play }

fn finish_of(east: Script, west: Script) -> Finish {
  Finish.of(play(east, west)) else panic("the bout was played to its end")
}

test "the rules count a second as the player's clock does" {
  expect F64(one_second) == (1000.0 / pace.tick_ms).floor()
  expect F64(two_seconds) == (2000.0 / pace.tick_ms).floor()
}

test "a bout that isn't over has no finish" { expect Finish.of(Film(average, average)) is none }

test "a man who's driven out lost his balance when he was hit" {
  frames = play(charge, :stand).frames
  hit = frames.find_where(is_in_contact) else panic("they never met")
  finish = finish_of(charge, :stand)
  expect finish.beaten == :west and finish.technique == :oshidashi
  expect finish.moment is some(moment) and hit <= moment <= hit + 10
}

test "a man who's let through lost his balance just after the other gave way" {
  finish = finish_of(charge, :sidestep(1000, 250))
  expect finish.beaten == :east and finish.technique == :hatakikomi
  expect finish.moment is some(moment) and 250 < moment < 310
}

test "a man who steps forward and is then driven back didn't lose his balance by stepping" {
  hit = play(charge, :push(480, true)).frames.find_where(is_in_contact) else panic("they never met")
  expect finish_of(charge, :push(480, true)).moment is some(moment) and moment >= hit
}

test "a charge that meets nobody isn't off balance from its first step" {
  expect finish_of(charge, :sidestep(0, 0)).moment is some(moment) and moment > 30
}

test "a man who walks out by himself is told so" {
  expect finish_of(:back_away, :stand) is Finish { beaten: :east, technique: :fumidashi, .. }
}

test "a sidestep gets the credit for a man who was leaning on it, and for no other" {
  expect finish_of(:push(700, true), :sidestep(1000, 150)).technique == :hatakikomi
  expect finish_of(:back_away, :sidestep(0, 150)).technique == :fumidashi
}

test "a man who's driven out backward was pushed out, even if the other twists aside at the end" {
  film = play(:push(300, false), :sidestep(1000, 200))
  expect film.frames[200..].all(bout => bout.east.velocity().x < 0)
  expect Finish.of(film) is some(Finish { beaten: :east, technique: :oshidashi, .. })
}

test "a rival who's let through at speed runs on over the edge" {
  film = rival.fight(
    Film(build_of(:iwakabe), build_of(:kaminari)),
    style_of(:iwakabe).habit,
    style_of(:kaminari).habit,
  )
  expect Finish.of(film)?.technique == :isamiashi and not is_in_contact(film.now())
}

test "a man who stands until his legs give out is told so" {
  expect finish_of(:stand, :stand).technique == :koshikudake
}

test "a man who leans hard is in balance for as long as he's held up" {
  bout = play(charge, charge).frames[250]
  expect bout.east.poise() == :depending and sway(bout, :east).is_within(base_radius)
}

test "a tie replays the man who lost his balance first, on either side" {
  // The man who swerves goes off balance at tick 49, and the one who charges at tick 66.
  swerve: Script = :swerve(600, false)
  expect play(charge, swerve).verdict() is some(:tied)
  expect finish_of(charge, swerve) is Finish { beaten: :west, moment: some(49), .. }
  expect finish_of(swerve, charge) is Finish { beaten: :east, moment: some(49), .. }
  expect balance_lost_at(play(charge, swerve), :east) == 66
}

test "a tie in which both lost their balance together replays the player" {
  expect finish_of(:back_away, :back_away) is Finish { beaten: :east, moment: some(_), .. }
}

test "a man who has his balance back when he's pushed out is shown his last spell without it" {
  expect finish_of(:stand, :sidestep(1000, 150))
    == Finish { beaten: :east, technique: :oshidashi, moment: 178, recovery: 211 }
}

test "a spell counts only if some of it was in his last second" {
  // These two were last off balance 0.95 s and 1.24 s before they were pushed out.
  expect finish_of(:push(0, false), :sidestep(1000, 120)).moment == 153
  expect finish_of(:push(-200, false), :sidestep(800, 170))
    is Finish { technique: :oshidashi, moment: none, .. }
}

test "a man who runs out barely beyond the reach of a step has a moment" {
  film = play(:go_straight(782, false), :sidestep(600, 130))
  expect tipping_lean < sway(film.now(), :east).length() < tipping_lean + 2 * ring.mm
  expect Finish.of(film) is some(Finish { beaten: :east, moment: some(_), .. })
}

// A bout that ends in each way. A new name won't compile until it has one here.
fn example_of(technique: Technique) -> Film {
  match technique {
    :oshidashi => play(:stand, charge)
    :okuridashi => play(:push(700, false), :sidestep(200, 100))
    :isamiashi => rival.fight(
      Film(build_of(:iwakabe), build_of(:kaminari)),
      style_of(:iwakabe).habit,
      style_of(:kaminari).habit,
    )
    :fumidashi => play(:stand, :back_away)
    :oshitaoshi => play(:push(800, false), :swerve(600, true))
    :hatakikomi => play(:sidestep(1000, 250), charge)
    :hikiotoshi => play(charge, :back_away)
    :tsukihiza => play(:swerve(1000, false), charge)
    :tsukite => play(:swerve(1000, true), :back_away)
    :koshikudake => play(:push(-20, false), :stand)
  }
}

test "every name is given to a bout that's won in that way" {
  technique = each(Technique.all)
  film = example_of(technique)
  expect film.verdict() is some(:won(_)) and Finish.of(film)?.technique == technique
}

test "a man who's said to fall over backward leans away, and one who pitches forward doesn't" {
  (backward, forward) = (example_of(:oshitaoshi).now(), example_of(:hikiotoshi).now())
  expect backward.west.lean().dot(backward.east.position.minus(backward.west.position)) < 0
  expect forward.east.lean().dot(forward.west.position.minus(forward.east.position)) > 0
}

test "a man who's said to fall with nobody near was never touched" {
  expect not example_of(:tsukite).frames.any(is_in_contact)
}

test "a man who runs out is off balance only once no step could stop him" {
  film = example_of(:isamiashi)
  moment = Finish.of(film)?.moment else panic("he lost his balance")
  expect not sway(film.frames[moment], :east).is_within(tipping_lean)

  // A man who was being driven out would already have been off balance.
  expect sway(film.frames[moment - 1], :east).length() > 3 * base_radius
}

test "a man who only ever comes forward is never said to have given ground" {
  loser: Script = :swerve(each(800, 1000), each(false, true))
  film = play(loser, :go_straight(each(400, 600, 800, 1000), each(false, true)))
  expect film.frames.all(bout => bout.west.position.x <= 85 * cm)
  expect Finish.of(film) is not some(Finish { beaten: :east, technique: :hikiotoshi, .. })
}

test "a man who comes forward and then backs off gave ground, though he ends ahead of his start" {
  var film = Film(average, average)
  while film.verdict() is none {
    west: Script = if film.now().tick() < 30 { charge } else { :back_away }
    film.advance(
      Script.swerve(1000, false).intent(film.now(), :east),
      west.intent(film.now(), :west),
    )
  }

  // He starts at 85 cm, comes in to 34, and is back at 57 when the fall begins.
  expect film.frames.map(bout => bout.west.position.x / cm).min() == 34
  expect film.frames[film.frames.size - 44].west.position.x / cm == 57
  expect Finish.of(film) is some(Finish { beaten: :east, technique: :hikiotoshi, .. })
}

test "a replay shows a man reeling for just as long as his spell lasts" {
  film = play(:stand, :sidestep(1000, 150))
  finish = finish_of(:stand, :sidestep(1000, 150))
  reeling = film.frames.filter(bout => finish.poise_in(bout, :east) == :reeling)
  expect reeling == film.frames[178..211]
  expect not film.frames.any(bout => finish.poise_in(bout, :west) == :reeling)
}

test "a rival's sidestep still counts while his chest is coming back from it" {
  // A search found these, in which the player leans toward him only at the very end of it.
  (seed, technique) = each((4860, Technique.hatakikomi), (19416, Technique.isamiashi))
  expect Finish.of(scripted.drawn_bout(seed)) is some(finish)
    and finish.beaten == :east
    and finish.technique == technique
}

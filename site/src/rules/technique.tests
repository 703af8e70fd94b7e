import ./finish { Finish }
import ./scripted { Script, average, charge, finish_of, play }

// A bout that ends in each way. A new name won't compile until it has one here.
fn example_of(technique: Technique) -> Film {
  match technique {
    :oshidashi => play(:stand, charge)
    :okuridashi => play(:push(700, false), :sidestep(200, 100))
    :isamiashi => scripted.run_over_edge()
    :fumidashi => play(:stand, :back_away)
    :oshitaoshi => play(:push(800, false), :swerve(600, true))
    :hatakikomi => play(:sidestep(1000, 250), charge)
    :hikiotoshi => play(charge, :back_away)
    :tsukihiza => play(:swerve(1000, false), charge)
    :tsukite => play(:swerve(1000, true), :back_away)
    :koshikudake => play(:push(-20, false), :stand)
  }
}

test "every name is given to a bout that's won in that way" {
  technique = each(Technique.all)
  film = example_of(technique)
  expect film.verdict() is some(:won(_)) and Finish.of(film)?.technique == technique
}

test "a man who walks out by himself is told so" {
  expect finish_of(:back_away, :stand) is Finish { beaten: :east, technique: :fumidashi, .. }
}

test "a sidestep gets the credit for a man who was leaning on it, and for no other" {
  expect finish_of(:push(700, true), :sidestep(1000, 150)).technique == :hatakikomi
  expect finish_of(:back_away, :sidestep(0, 150)).technique == :fumidashi
}

test "a man who's driven out backward was pushed out, even if the other twists aside at the end" {
  film = play(:push(300, false), :sidestep(1000, 200))
  expect film.frames[200..].all(bout => bout.east.velocity().x < 0)
  expect Finish.of(film) is some(Finish { beaten: :east, technique: :oshidashi, .. })
}

test "a rival who's let through at speed runs on over the edge" {
  film = scripted.run_over_edge()
  expect Finish.of(film)?.technique == :isamiashi and not film.now().is_in_contact()
}

test "a rival's sidestep still counts while his chest is coming back from it" {
  // A search found these, in which the player leans toward him only at the very end of it.
  (seed, technique) = each((4860, Technique.hatakikomi), (19416, Technique.isamiashi))
  expect Finish.of(scripted.drawn_bout(seed)) is some(finish)
    and finish.beaten == :east
    and finish.technique == technique
}

test "a man who stands until his legs give out is told so" {
  expect finish_of(:stand, :stand).technique == :koshikudake
}

test "a man who's said to fall over backward leans away, and one who pitches forward doesn't" {
  (backward, forward) = (example_of(:oshitaoshi).now(), example_of(:hikiotoshi).now())
  expect backward.west.lean().dot(backward.east.position.minus(backward.west.position)) < 0
  expect forward.east.lean().dot(forward.west.position.minus(forward.east.position)) > 0
}

test "a man who's said to fall with nobody near was never touched" {
  expect not example_of(:tsukite).frames.any(bout => bout.is_in_contact())
}

test "a man who only ever comes forward is never said to have given ground" {
  loser: Script = :swerve(each(800, 1000), each(false, true))
  film = play(loser, :go_straight(each(400, 600, 800, 1000), each(false, true)))
  expect film.frames.all(bout => bout.west.position.x <= 85 * cm)
  expect Finish.of(film) is not some(Finish { beaten: :east, technique: :hikiotoshi, .. })
}

test "a man who comes forward and then backs off gave ground, though he ends ahead of his start" {
  var film = Film(average, average)
  while film.verdict() is none {
    west: Script = if film.now().tick() < 30 { charge } else { :back_away }
    film.advance(
      Script.swerve(1000, false).intent(film.now(), :east),
      west.intent(film.now(), :west),
    )
  }

  // He starts at 85 cm, comes in to 34, and is back at 57 when the fall begins.
  expect film.frames.map(bout => bout.west.position.x / cm).min() == 34
  expect film.frames[film.frames.size - 44].west.position.x / cm == 57
  expect Finish.of(film) is some(Finish { beaten: :east, technique: :hikiotoshi, .. })
}

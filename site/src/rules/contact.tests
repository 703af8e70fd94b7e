import ./film { Film }
import ./rival
import ./roster { Rikishi, build_of, style_of }

test "the force between two men is the same whichever of them is asked, and never pulls" {
  (east, west) =
    each((Rikishi.yanagi, Rikishi.kitsunebi), (:mochiyama, :shirotaka), (:iwakabe, :inoshishi))
  film = rival.fight(
    Film(build_of(east), build_of(west)),
    style_of(east).usual_plan,
    style_of(west).usual_plan,
  )
  expect film.frames.count(bout => force(bout.east, bout.west) != Vector {}) > 50
  for bout in film.frames {
    on_west = force(bout.east, bout.west)
    expect force(bout.west, bout.east) == on_west.reversed()
    expect on_west.dot(bout.west.position.minus(bout.east.position)) >= 0
  }
}

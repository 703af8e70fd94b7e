// What a thrust costs and adds, in the first bout of a career.
import ./bouts { outcome, pressing, pushing_gently }
import ./rules/bout { Bout }
import ./rules/film { Film }
import ./rules/vector { Vector }

// The ticks on which his breath drops by about a tenth.
fn payments(film: Film) -> List<Int> {
  breaths = film.frames.map(bout => bout.east.stance.breath)
  List
    .filled_by(breaths.size - 1, tick => tick)
    .filter(tick => breaths[tick] - breaths[tick + 1] > 9000)
}

// Over the 0.48 s after 1.50 s.
fn average_push(film: Film) -> Int { film.frames[126..166].sum(bout => bout.east.push.x) / 40 }

fn places(frames: [Bout]) -> List<(Vector, Vector)> {
  frames.map(bout => (bout.east.position, bout.west.position))
}

test "a thrust costs a tenth of a breath, pushes half as hard again, and gives up less ground" {
  (thrust, plain) = (pushing_gently([125]), pushing_gently([]))
  expect thrust.frames[..126] == plain.frames[..126]
  expect plain.frames[126].east.stance.breath - thrust.frames[126].east.stance.breath == 10_000
  expect (average_push(thrust), average_push(plain)) == (684, 456)
  expect thrust.frames[208].east.position.x > plain.frames[208].east.position.x
}

test "a thrust lasts for 40 ticks" {
  pushes = pushing_gently([125]).frames.map(bout => bout.east.push.x)
  expect pushes[125] < 500 and pushes[126..166].all(push => push > 600) and pushes[166] < 500
}

test "a press within 1.5 s of the last thrust costs nothing, and isn't saved for later" {
  expect payments(pushing_gently([125, 167, 250])) == [125, 250]
  expect pushing_gently([125, 167, 249]) == pushing_gently([125])
}

test "a thrust at thin air is paid for, and moves nobody until the two touch" {
  lean = Vector { x: each(0, 400, 1000) }
  (thrust, plain) = (pressing([0], lean, false), pressing([], lean, false))
  touch = plain.frames.find_where(bout => bout.is_in_contact()) else panic("they meet")
  expect payments(thrust) == [0]
  expect places(thrust.frames[..=touch]) == places(plain.frames[..=touch])
}

test "a man who's backing off pays for a thrust, and it adds nothing, even as he brakes" {
  lean = Vector { x: -300 }
  (thrust, plain) = (pressing([125], lean, true), pressing([], lean, true))
  expect plain.frames[126..165].all(bout => bout.is_in_contact())
  expect payments(thrust) == [125] and average_push(plain) > 0
  expect places(thrust.frames[..200]) == places(plain.frames[..200])
}

test "a man who stands and holds the other off is pushing, and a thrust adds to that" {
  expect average_push(pressing([], Vector {}, true)) == 380
  expect average_push(pressing([125], Vector {}, true)) == 570
}

test "a thrust while all in doesn't weaken his push, or topple him while he's held up" {
  (lean, is_sinking) = (Vector { x: each(800, 1000) }, each(false, true))
  (thrust, plain) = (pressing([125], lean, is_sinking), pressing([], lean, is_sinking))
  expect average_push(thrust) >= average_push(plain)
  expect outcome(thrust).starts_with("won") and not thrust.now().east.is_falling()
}

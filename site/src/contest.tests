import ./bouts { after_idle_bouts, outcome, played_out, pressing }
import ./rules/drills { Drill }
import ./rules/vector { Vector }

test "the first bout is won soon by a charge and late by a steady push, and lost by standing" {
  expect outcome(pressing([], Vector { x: 1000 }, true)) == "won at 3.40 s"
  expect outcome(pressing([], Vector { x: 620 }, false)) == "won at 16.46 s"
  expect outcome(pressing([], Vector {}, false)) == "lost at 4.26 s"
}

// The proofs wouldn't notice if a rule read a var, such as a held key. But a `pure fn` may not, so
// these tests stop compiling as soon as any code that they reach does, wherever the var is
// declared.
fn without_vars<T>(work: pure fn() -> T) -> T { work() }

test "a day is planned, fought, judged and studied without reading a var" {
  expect without_vars(() => after_idle_bouts(1)).wins.size == 4
}

test "a drill is played without reading a var" {
  drill = each(Drill.all)
  expect without_vars(() => played_out(Card.for_drill(drill), _ => Intent {})).verdict() is not none
}

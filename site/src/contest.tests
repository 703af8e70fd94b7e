import ./rules/basho { Basho }
import ./rules/drills { Drill }

// The proofs wouldn't notice if a rule read a var, such as a held key. But a `pure fn` may not, so
// these tests stop compiling as soon as any code that they reach does, wherever the var is
// declared.
fn without_vars<T>(work: pure fn() -> T) -> T { work() }

fn played_out(card: Card) -> Contest {
  var contest = Contest(card)
  while contest.finish is none { contest.advance(Intent {}) }
  contest
}

fn first_day() -> Basho {
  var basho = Basho()
  basho.record(played_out(Card.next_in(basho) else panic("it has a first bout")).film)
  basho.play_rivals()
  basho
}

test "a day is planned, fought, judged and studied without reading a var" {
  expect without_vars(first_day).wins.size == 4
}

test "a drill is played without reading a var" {
  drill = each(Drill.all)
  expect without_vars(() => played_out(Card.for_drill(drill))).film.verdict() is not none
}

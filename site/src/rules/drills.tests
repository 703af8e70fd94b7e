import ./scripted { Script, charge }

fn is_passed_by(drill: Drill, script: Script) -> Bool {
  film = scripted.against_rival(script, drill.plan(), build: roster.build_of(drill.partner))
  film.verdict() is some(:won(:east))
}

test "following a drill's advice wins it" {
  expect is_passed_by(:drive, charge)
  expect is_passed_by(:give_way, :sidestep(600, each(20, 60, 100)))
  expect is_passed_by(:keep_feet, :push(600, true))
}

test "the mistake that a drill is about loses it" {
  expect not is_passed_by(:drive, :stand)
  expect not is_passed_by(:give_way, charge)
  expect not is_passed_by(:keep_feet, charge)
}

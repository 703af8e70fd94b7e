import ./scripted { average, ending }

test "each place for the pointer has its word" {
  bout = Bout(average, average)
  words = [(-80, 10), (0, 0), (85, 30), (-70, -120), (-160, 0)].map(((x, y)) => {
    Urge.of(lean_toward(Vector { x: x * cm, y: y * cm }, bout.east.position), bout).word
  })

  expect words == ["Stand", "Push", "All in", "Sidestep", "Back off"]
}

test "the hardest lean that's called a push survives a sidestep" {
  bout = ending(:push(safe_effort, each(true, false)), :sidestep(600, each(0, 125, 250)))
  expect not bout.east.is_falling()
}

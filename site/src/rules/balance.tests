import ./scripted { charge, play }

test "a man who leans hard is in balance for as long as he's held up" {
  bout = play(charge, charge).frames[250]
  expect bout.east.poise() == :depending and sway(bout, :east).is_within(base_radius)
}

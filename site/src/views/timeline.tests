import ../rules/scripted { play }

test "a man who collapses where he stands is charted in the red" {
  falling = play(:stand, :stand).frames.filter(bout => bout.east.is_falling())
  expect balance.sway(falling[0], :east).is_within(base_radius)
  expect trace_of(falling, :east).starts_with("0,78 ")
}

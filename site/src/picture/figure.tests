import ../rules/scripted { Script, charge, play }

test "every tick of a push, a fall and a walk can be drawn" {
  other: Script = each(:stand, :sidestep(1000, 125), :back_away)
  for bout in play(charge, other).frames {
    parts = parts_of(bout.east, bout.west, (bout.east.poise(), bout.west.poise()))
    expect parts.all(part => part.nearness.is_finite())
    expect not parts.any(part => part.details.any(it => it.path.lower_ascii().contains("nan")))
  }
}

test "a wrestler's ankles are drawn over the feet that the rules judge" {
  man = play(charge, :stand).now().west
  hand = each(Hand.all)
  ankle = pose.leg_of(man, pose.torso_of(man), hand).end
  expect ankle.at_height(0.0) == Point.on_floor(man.stance.feet.place(hand))
}

test "a man who has touched down is drawn with his belly on the clay" {
  torso = pose.torso_of(play(charge, :sidestep(0, 0)).now().east)
  expect torso.belly.z.is_near(torso.radius, 0.01)
}

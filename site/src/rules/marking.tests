import ./scripted { finish_of, play }

test "a replay shows a man reeling for just as long as his spell lasts" {
  film = play(:stand, :sidestep(1000, 150))
  finish = finish_of(:stand, :sidestep(1000, 150))
  reeling = film.frames.filter(bout => poise_in_replay(finish, bout, :east) == :reeling)
  expect reeling == film.frames[178..211]
  expect not film.frames.any(bout => poise_in_replay(finish, bout, :west) == :reeling)
}

import test_tabs { css, wait }
import ../playing {
  fight_holding, move_on, open_page, report, start_bout, waits_for, win_first_bout,
}

with test_tabs

test "winning a drill leads to the next, losing repeats it, and neither is scored or studied" {
  set_time_limit(120s)
  tab = open_page()
  tab.click("Try three short drills first.")
  expect tab.texts(css("h2")) == ["Drive him out"]
  win_first_bout(tab)
  move_on(tab)
  expect tab.texts(css("h2")) == ["Give way"]
  start_bout(tab)
  expect waits_for(tab, "You lose")
  move_on(tab)
  expect tab.texts(css("h2")) == ["Give way"]

  tab.click("Tournament")
  expect tab.is_visible("Nothing yet, but every rival will be watching this bout.")
  expect tab.stored(:local, "basho") is none
}

test "a drill can be left halfway, but practice is no way out of a tournament bout" {
  tab = open_page()
  tab.click("Practice")
  start_bout(tab)
  wait(1s)
  tab.click("3. Keep your feet")
  wait(10s)
  expect tab.texts(css("h2")) == ["Keep your feet"] and tab.is_visible("Fight")

  tab.click("Tournament")
  start_bout(tab)
  tab.click("Pause")
  expect tab.is_disabled("Practice")
}

test "winning the last drill leads to the tournament" {
  set_time_limit(120s)
  tab = open_page()
  for button in ["Practice", "3. Keep your feet"] { tab.click(button) }
  fight_holding(tab, ["space", "right"])
  expect report(tab)[..2] == ["Oshidashi · 4.93 s", "You beat Yanagi"]
  move_on(tab)
  expect tab.texts(css(".paper :is(.eyebrow, h2)")) == ["Day 1 of 7", "Mochiyama"]
}

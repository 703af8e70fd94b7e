import test_tabs { wait }
import ../playing { fight_holding, move_on, open_page, report, start_bout, waits_for }

with test_tabs

test "a long bout warns that legs are giving out, from 24 seconds on" {
  set_time_limit(120s)
  tab = open_page()
  for _ in 1..=2 {
    fight_holding(tab, ["left"])
    move_on(tab)
  }

  for key in ["space", "right"] { tab.key_down(key) }
  start_bout(tab)
  wait(23_900ms)
  expect not tab.is_visible("Legs are giving out")
  wait(300ms)
  expect tab.is_visible("Legs are giving out")
  expect waits_for(tab, "Continue")
  expect report(tab)[..2] == ["Oshidashi · 27.73 s", "Yanagi beat you"]
}

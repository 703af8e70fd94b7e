import test_tabs { css, wait }
import ../playing { fight_holding, move_on, open_page, report, waits_for }

with test_tabs

test "a man who steadies himself as he's pushed out is shown when he went off balance" {
  set_time_limit(120s)
  tab = open_page()
  for _ in 1..5 {
    fight_holding(tab, ["space", "up"])
    move_on(tab)
  }

  fight_holding(tab, ["space", "up"])
  expect report(tab)[..4] == [
    "Oshidashi · 3.98 s",
    "Kitsunebi beat you",
    "Kitsunebi pushed you out of the ring.",
    "You went off balance at 3.42 s, and steadied yourself too late.",
  ]

  expect waits_for(tab, "Balance lost")
  wait(1s)
  expect tab.texts(css(".clock")) == ["3.42 s"] and tab.attribute(css(".chart .lost"), "x") == "285"
  wait(10s)
  expect tab.texts(css(".clock")) == ["3.98 s"]
  tab.click("3.42 s")
  expect tab.texts(css(".clock")) == ["3.42 s"] and tab.is_visible("Balance lost")
}

test "a man who walks out with nobody pushing is told that he stayed in balance" {
  tab = open_page()
  fight_holding(tab, ["space", "left"])
  expect report(tab) == [
    "Fumidashi · 3.24 s",
    "Mochiyama beat you",
    "You stepped out with nobody pushing.",
    "You stayed in balance, but ran out of ring.",
  ]
}

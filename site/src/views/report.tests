import test_tabs { css, wait }
import ../playing {
  fight_holding, hide_keeping_away, move_on, open_page, page_with, report, start_bout, waits_for,
}
import ../rules/results
import ../rules/saves { save_of }

with test_tabs

test "a man who steadies himself as he's pushed out is shown when he went off balance" {
  set_time_limit(120s)
  tab = open_page()
  for _ in 1..5 {
    fight_holding(tab, ["space", "up"])
    move_on(tab)
    hide_keeping_away(tab)
  }

  fight_holding(tab, ["space", "up"])
  expect report(tab)[..4] == [
    "Oshidashi · 3.98 s",
    "Kitsunebi beat you",
    "Kitsunebi pushed you out of the ring.",
    "You went off balance at 3.42 s, and steadied yourself too late.",
  ]

  expect waits_for(tab, "Balance lost")
  wait(1s)
  expect tab.texts(css(".clock")) == ["3.42 s"] and tab.attribute(css(".chart .lost"), "x") == "285"
  wait(10s)
  expect tab.texts(css(".clock")) == ["3.98 s"]
  tab.click("3.42 s")
  expect tab.texts(css(".clock")) == ["3.42 s"] and tab.is_visible("Balance lost")
}

test "a rival who steadies himself too late is spoken of, and not to" {
  set_time_limit(120s)

  // A search found this timing for Yanagi, on day 3.
  tab = page_with(save_of(wins: results.before_day(3), latest_ticks: 11))
  fight_holding(tab, ["space", "right"])
  expect report(tab)[3] == "Yanagi went off balance at 13.28 s, and steadied himself too late."
}

test "a man who walks out with nobody pushing is told that he stayed in balance" {
  tab = open_page()
  fight_holding(tab, ["space", "left"])
  expect report(tab) == [
    "Fumidashi · 3.24 s",
    "Mochiyama beat you",
    "You stepped out with nobody pushing.",
    "You stayed in balance, but ran out of ring.",
  ]
}

test "a man who slides off a rival who came forward is told that he overreached" {
  tab = open_page()
  fight_holding(tab, ["shift", "right", "up"])
  expect report(tab) == [
    "Tsukihiza · 1.87 s",
    "Mochiyama beat you",
    "You overreached and fell.",
    "You went off balance at 0.42 s, and never got it back.",
  ]
}

test "a man who backs away from a charge is told that he gave ground" {
  set_time_limit(120s)
  tab = open_page()
  fight_holding(tab, ["left"])
  move_on(tab)
  hide_keeping_away(tab)
  fight_holding(tab, ["left"])
  expect report(tab)[..3] == [
    "Hikiotoshi · 1.76 s",
    "You beat Inoshishi",
    "You gave ground, and Inoshishi pitched forward.",
  ]
}

test "the result says when keeping away shaped a rival's plan, and claims no other reason for it" {
  set_time_limit(120s)
  tab = open_page()
  fight_holding(tab, ["left"])
  expect report(tab).size == 4
  move_on(tab)
  fight_holding(tab, ["left"])
  expect report(tab)[1] == "Inoshishi beat you"
    and report(tab)[4..] == [
      "He had seen you keep away, so he came to cut you off instead of throwing himself after you.",
    ]
}

test "a man who slides past a rival who came to cut him off stepped out by himself" {
  set_time_limit(120s)
  tab = open_page()
  for _ in 1..=3 {
    fight_holding(tab, ["left"])
    move_on(tab)
  }

  expect tab.has_text(css("[aria-label='Next bout']"), "He never gives way")
  fight_holding(tab, ["right", "down"])
  expect report(tab)[..3]
    == ["Fumidashi · 3.46 s", "Iwakabe beat you", "You stepped out with nobody pushing."]
}

test "a sidestep that brings a man down gets the credit, on day 1 or day 2" {
  set_time_limit(120s)
  tab = open_page()
  if each(false, true) {
    fight_holding(tab, ["right", "down"])
    expect report(tab)[..2] == ["Hatakikomi · 3.13 s", "You beat Mochiyama"]
  } else {
    fight_holding(tab, [])
    move_on(tab)
    fight_holding(tab, ["up"])
    expect report(tab)[..2] == ["Hatakikomi · 2.00 s", "You beat Inoshishi"]
  }
}

test "a sidestep that comes after a man has begun to fall changes nothing in the result" {
  set_time_limit(120s)
  tab = open_page()
  fight_holding(tab, [])
  move_on(tab)
  tab.key_down("left")
  start_bout(tab)
  wait(1500ms)
  if each(false, true) { tab.key_down("up") }
  expect waits_for(tab, "Continue")
  expect report(tab)[..3] == [
    "Hikiotoshi · 1.76 s",
    "You beat Inoshishi",
    "You gave ground, and Inoshishi pitched forward.",
  ]
}

// Day 1, with the first keys held from before "Fight", and the second from this time on.
fn report_after_change(first: List<Text>, time: Duration, second: List<Text>) -> List<Text> {
  tab = open_page()
  tab.set_frame_rate(25)
  for key in first { tab.key_down(key) }
  start_bout(tab)
  wait(time)
  for key in first.filter(it => not second.has(it)) { tab.key_up(key) }
  for key in second.filter(it => not first.has(it)) { tab.key_down(key) }
  expect waits_for(tab, "Continue")
  report(tab)
}

test "a man who lands on his back isn't said to have pitched forward" {
  set_time_limit(120s)
  charge: List<Text> = ["space", "shift", "right"]
  expect report_after_change(charge, 2200ms, charge + ["up"])[..3]
    == ["Tsukihiza · 3.95 s", "Mochiyama beat you", "You overreached and fell."]
}

test "a man who lands face down isn't said to have been knocked over backward" {
  set_time_limit(120s)
  expect report_after_change(["shift", "right", "up"], 880ms, ["space", "left"])[..3]
    == ["Tsukihiza · 1.80 s", "Mochiyama beat you", "You overreached and fell."]
}

test "a man who swerves as he charges is knocked over backward" {
  tab = open_page()
  fight_holding(tab, ["space", "shift", "right", "up"])
  expect report(tab) == [
    "Oshitaoshi · 1.81 s",
    "Mochiyama beat you",
    "Mochiyama knocked you over backward.",
    "You went off balance at 0.60 s, and never got it back.",
  ]
}

test "a rival who's let through at the edge runs on over it" {
  set_time_limit(120s)
  expect report_after_change([], 3s, ["right", "up"]) == [
    "Isamiashi · 5.82 s",
    "You beat Mochiyama",
    "You gave way, and Mochiyama ran on over the edge.",
    "Mochiyama went off balance at 5.15 s, and never got it back.",
  ]
}

test "a rival who's still being touched as he goes by is sent out" {
  set_time_limit(120s)
  expect report_after_change(["space"], 3s, ["right", "up"]) == [
    "Okuridashi · 5.53 s",
    "You beat Mochiyama",
    "You slipped aside and sent Mochiyama out.",
    "Mochiyama went off balance at 4.68 s, and never got it back.",
  ]
}

import json
import test_tabs { BrowserTab, css }
import ../playing { move_on, open_page, point_to, standings, start_bout, waits_for }
import ../rules/results

with test_tabs

// In this tournament, the later man in the roster has won each bout, except
// that the player beat everyone but `conqueror`.
fn page_after_seven_days(conqueror: Rikishi?) -> BrowserTab {
  wins = results.seven_days((east, west) => {
    if east == player { conqueror != west } else { Int(east) > Int(west) }
  })

  tab = open_page()
  tab.store(:local, "basho", json.fill(`{"wins": ?}`, wins))
  tab.reload()
  tab
}

test "a player who wins every bout takes the cup, and can enter again" {
  tab = page_after_seven_days(none)
  expect tab.is_visible("You take the cup")
  expect tab.is_visible("You won 7 and lost 0. That's zensho, a perfect record.")
  expect standings(tab) == [
    "You 7–0", "Shirotaka 6–1", "Kaminari 5–2", "Kitsunebi 4–3",
    "Iwakabe 3–4", "Yanagi 2–5", "Inoshishi 1–6", "Mochiyama 0–7",
  ]

  tab.click("Enter again")
  tab.click("Start over")
  expect tab.is_visible("Day 1 of 7") and standings(tab)[0] == "You 0–0"
}

test "a player who shares the lead fights a playoff, which doesn't change his score" {
  tab = page_after_seven_days(:yanagi)
  expect tab.texts(css(".paper :is(.eyebrow, h2)")) == ["Playoff", "Shirotaka"]
  start_bout(tab)
  expect waits_for(tab, "Shirotaka beat you")
  move_on(tab)
  expect tab.is_visible("Shirotaka takes the cup")
    and tab.is_visible("Playoff: Shirotaka beat you.")
  expect tab.is_visible("You won 6 and lost 1. That's kachi-koshi, a winning record.")
  expect tab.count(css("svg .colors-shirotaka")) > 0 and tab.count(css("svg .colors-aozora")) == 0
}

test "pressing Space twice after the last bout doesn't erase the tournament" {
  tab = page_after_seven_days(:yanagi)
  start_bout(tab)
  expect waits_for(tab, "Continue")
  tab.press("space")
  tab.press("space")

  // A third press only declines the question.
  tab.press("space")
  tab.reload()
  expect tab.is_visible("Shirotaka takes the cup") and standings(tab).has("You 6–1")
}

test "the mouse button isn't left down if the ring goes away under it" {
  tab = page_after_seven_days(:yanagi)
  start_bout(tab)
  point_to(tab, -85.0, 0.0)
  tab.pointer_down()
  expect waits_for(tab, "Continue")
  tab.press_in("Continue", "enter")
  tab.pointer_up()
  for button in ["Enter again", "Start over", "Fight"] { tab.click(button) }
  expect tab.attribute("Sink", "aria-pressed") == "false"
}

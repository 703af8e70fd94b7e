import json
import test_tabs { BrowserTab, css, wait }
import ../bouts { after_idle_bouts }
import ../playing {
  billing, expect_whole_on_phones, fight_holding, move_on, page_with, phone_with, point_to,
  saved_in, standings, start_bout, waits_for,
}
import ../rules/career { Entry }
import ../rules/ranks { Rank }
import ../rules/results
import ../rules/saves { save_of }

with test_tabs

// In this tournament, the later man in the roster has won each bout, except
// that the player beat everyone but `conqueror`.
fn page_after_seven_days(conqueror: Rikishi?) -> BrowserTab {
  wins = results.seven_days((east, west) => {
    if east == player { conqueror != west } else { Int(east) > Int(west) }
  })

  page_with(save_of(wins: wins))
}

test "a player who wins every bout takes the cup, and goes on to the next tournament" {
  tab = page_after_seven_days(none)
  expect tab.is_visible("You take the cup")
  expect tab.is_visible("You won 7 and lost 0. That's zensho, a perfect record.")
  expect standings(tab) == [
    "You 7–0", "Shirotaka 6–1", "Kaminari 5–2", "Kitsunebi 4–3",
    "Iwakabe 3–4", "Yanagi 2–5", "Inoshishi 1–6", "Mochiyama 0–7",
  ]

  tab.click("Next tournament")
  expect tab.is_visible("Tournament 2") and tab.is_visible("Day 1 of 7")
  expect standings(tab).size == 8 and standings(tab).all(row => row.ends_with(" 0–0"))
}

test "a player who shares the lead fights a playoff, which doesn't change his score" {
  tab = page_after_seven_days(:yanagi)
  expect tab.texts(css(".paper :is(.eyebrow, h2)")) == ["Playoff", "Shirotaka"]
  start_bout(tab)
  expect waits_for(tab, "Shirotaka beat you")
  move_on(tab)
  expect tab.is_visible("Shirotaka takes the cup")
    and tab.is_visible("Playoff: Shirotaka beat you.")
  expect tab.is_visible("You won 6 and lost 1. That's kachi-koshi, a winning record.")
  expect tab.count(css("svg .colors-shirotaka")) > 0 and tab.count(css("svg .colors-aozora")) == 0
}

// The player has touched nothing in seven bouts, of which only the last is fought on the page.
fn page_at_last_result() -> BrowserTab {
  tab = page_with(json.encode(after_idle_bouts(6)))
  fight_holding(tab, [])
  tab
}

fn shows_ceremony(tab: BrowserTab) -> Bool {
  tab.is_visible("The tournament is over") and saved_in(tab).number() == 1
}

test "a quick second press on the last result leaves the ceremony, and a fresh one moves on" {
  set_time_limit(120s)
  (key, held) = (each("space", "enter"), each(0s, 2s))
  tab = page_at_last_result()
  tab.press(key)
  wait(150ms)
  tab.key_down(key)
  wait(held)
  tab.key_up(key)
  expect shows_ceremony(tab)
  wait(2s - held)
  tab.press(key)
  expect tab.is_visible("Tournament 2") and tab.is_visible("Day 1 of 7")
}

test "no key that goes down in the ceremony's first second ends it, however it's held or let go" {
  set_time_limit(120s)
  (opener, is_mouse_down) = (each("click", "space", "enter"), each(false, true))
  tab = page_at_last_result()
  if opener == "click" { tab.click("Continue") } else { tab.press(opener) }
  for pause in [0s, 500ms, 490ms] {
    wait(pause)
    for key in ["space", "enter", "shift+space", "shift+enter"] {
      tab.press(key)
      expect shows_ceremony(tab)
    }
  }

  for key in ["space", "enter"] { tab.key_down(key) }
  if is_mouse_down {
    tab.hover("Next tournament")
    tab.pointer_down()
  }

  for key in ["space", "enter"] {
    wait(1s)
    tab.key_repeat(key)
    tab.key_up(key)
    expect shows_ceremony(tab)
  }
}

test "the Enter that pressed Continue doesn't end the ceremony by repeating" {
  set_time_limit(120s)
  tab = page_at_last_result()
  tab.key_down("enter")
  for _ in 0..4 {
    wait(500ms)
    tab.key_repeat("enter")
    expect shows_ceremony(tab)
  }
}

test "a click, a tap or a screen reader ends the ceremony at once, and a key does after a second" {
  set_time_limit(120s)
  way = each("click", "tap", "screen reader", "space", "enter")
  tab = page_at_last_result()
  tab.press("space")
  match way {
    "click" => tab.click("Next tournament")
    "tap" => tab.tap("Next tournament")
    "screen reader" => tab.fire_event("Next tournament", "click")
    else => {
      wait(1s)
      tab.press(way)
    }
  }

  expect tab.is_visible("Tournament 2")
}

test "a key ends at once a ceremony that came up by a reload" {
  tab = page_after_seven_days(none)
  tab.press(each("space", "enter"))
  expect tab.is_visible("Tournament 2")
}

test "pressing Space twice at the ceremony goes on by one tournament, and loses nothing" {
  tab = page_after_seven_days(:yanagi)
  start_bout(tab)
  expect waits_for(tab, "Continue")
  tab.press("space")
  wait(1s)
  tab.press("space")

  // A further press only begins a bout.
  tab.press("space")
  tab.reload()
  expect tab.is_visible("Tournament 2") and tab.is_visible("Day 1 of 7")
  expect saved_in(tab).career().finished
    == [Entry { rank: :maegashira_4, wins: 6, champion: :shirotaka }]
}

test "the mouse button isn't left down if the ring goes away under it" {
  tab = page_after_seven_days(:yanagi)
  start_bout(tab)
  point_to(tab, -85.0, 0.0)
  tab.pointer_down()
  expect waits_for(tab, "Continue")
  tab.press_in("Continue", "enter")
  tab.pointer_up()
  for button in ["Next tournament", "Fight"] { tab.click(button) }
  expect tab.attribute("Sink", "aria-pressed") == "false"
}

test "the ceremony shows each man's old and new rank" {
  tab = page_with(save_of(wins: results.upsets()))
  expect tab.texts(css(".promotions td")).chunks(3).map(row => row.join(" | ")) == [
    "Shirotaka | Yokozuna | Yokozuna",
    "Kaminari | Ozeki | Ozeki, kadoban",
    "Yanagi | Maegashira 1 | Sekiwake",
    "Kitsunebi | Sekiwake | Komusubi",
    "You | Maegashira 4 | Maegashira 2",
    "Mochiyama | Maegashira 3 | Maegashira 2",
    "Iwakabe | Komusubi | Maegashira 2",
    "Inoshishi | Maegashira 2 | Maegashira 4",
  ]

  expect tab.count(css(".now.up")) == 3 and tab.count(css(".now.down")) == 3
  expect tab.texts(css(".promotion")) == ["You rise to Maegashira 2."]
}

test "the new ranks and the standings show whole on any phone" {
  set_time_limit(120s)
  tab = phone_with(save_of(wins: results.upsets()))
  expect_whole_on_phones(tab, each(".promotions", ".standings"))
}

test "only becoming Yokozuna is made an occasion of, and the career goes on after it" {
  rank: Rank = each(:sekiwake, :ozeki, :yokozuna)
  places = Rank.all.map(other => Place { rank: if other == :maegashira_4 { rank } else { other } })

  // The player has won every bout at that rank.
  tab = page_with(save_of(wins: results.upsets(), places: places))
  expect tab.is_visible("You are Yokozuna") == (rank == :ozeki)
  expect tab.count(css(".rope")) == Int(rank == :ozeki)
  tab.click("Next tournament")
  expect billing(tab).contains(if rank == :sekiwake { "You're Ozeki" } else { "You're Yokozuna" })
}

test "the player is told what has become of his rank" {
  (ozeki, kadoban) = (Place { rank: :ozeki }, Place { rank: :ozeki, is_kadoban: true })
  expect news_of(ozeki, ozeki) == "You stay Ozeki."
  expect news_of(ozeki, kadoban).starts_with("You stay Ozeki, but kadoban.")
  expect news_of(kadoban, ozeki) == "You stay Ozeki, no longer kadoban."
  expect news_of(kadoban, Place { rank: :sekiwake }) == "You drop to Sekiwake."
  expect news_of(kadoban, Place { rank: :yokozuna }).starts_with("You rise to Yokozuna")
}

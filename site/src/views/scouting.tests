import test_tabs { css }
import ../playing { fight_holding, move_on, open_page }

with test_tabs

test "a rival who has seen two different starts has them down as mixed" {
  set_time_limit(120s)
  tab = open_page()
  fight_holding(tab, ["space", "shift", "right"])
  move_on(tab)
  fight_holding(tab, ["up"])
  move_on(tab)
  expect tab.texts(css(".paper :is(.eyebrow, h2)")) == ["Day 3 of 7", "Yanagi"]
  expect tab.texts(css("dd"))
    == ["Held back, charged.", "From your last 2 bouts: your starts were mixed."]
}

test "the last day's notes have just three starts, and seven losses leave a man at the bottom" {
  set_time_limit(180s)
  tab = open_page()
  for _ in 1..=6 {
    fight_holding(tab, [])
    move_on(tab)
  }

  expect tab.is_visible("Day 7 of 7") and tab.texts(css("dt"))[0] == "His last starts"
  expect tab.texts(css("dd"))[0] == "Charged, held back, held back."
  fight_holding(tab, [])
  move_on(tab)
  expect tab.texts(css("[aria-label='Final result'] :is(h2, p)")) == [
    "The tournament is over",
    "Kitsunebi takes the cup",
    "You won 0 and lost 7. That's make-koshi, a losing record. Try changing how you start.",
    "You stay Maegashira 4.",
  ]
}

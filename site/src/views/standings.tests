import test_tabs { BrowserTab, css }
import ../playing { billing, open_page, page_with }
import ../rules/results
import ../rules/saves { save_of }

with test_tabs

fn ranks(tab: BrowserTab) -> List<Text> {
  names = tab.texts(css(".standings .name"))
  var rows = List<Text>()
  for i, rank in tab.texts(css(".standings .rank")) { rows.push("{names[i]}: {rank}") }
  rows
}

test "a new career has one man at each rank, and the player at the bottom" {
  tab = open_page()
  expect billing(tab) == "He's Maegashira 3. You're Maegashira 4, and 0–0 against him."
  expect ranks(tab) == [
    "You: Maegashira 4", "Mochiyama: Maegashira 3", "Inoshishi: Maegashira 2",
    "Yanagi: Maegashira 1", "Iwakabe: Komusubi", "Kitsunebi: Sekiwake", "Kaminari: Ozeki",
    "Shirotaka: Yokozuna",
  ]
}

test "the standings keep the ranks that were fought at, until the next tournament" {
  tab = page_with(save_of(wins: results.upsets()))
  expect ranks(tab)[..3] == ["You: Maegashira 4", "Yanagi: Maegashira 1", "Mochiyama: Maegashira 3"]
  tab.click("Next tournament")
  expect tab.texts(css("h2")) == ["Inoshishi"]
  expect billing(tab) == "He's Maegashira 4. You're Maegashira 2, and 1–0 against him."
  expect ranks(tab) == [
    "You: Maegashira 2", "Mochiyama: Maegashira 2", "Inoshishi: Maegashira 4", "Yanagi: Sekiwake",
    "Iwakabe: Maegashira 2", "Kitsunebi: Komusubi", "Kaminari: Ozeki, kadoban",
    "Shirotaka: Yokozuna",
  ]
}

import json
import test_tabs { BrowserTab, css, wait }
import ../playing {
  billing, expect_whole_on_phones, fight_holding, open_page, page_with, phone_with, report,
  standings, start_bout,
}
import ../rules/ranks { Rank }
import ../rules/results
import ../rules/saves { save_of }

with test_tabs

// The cups, the highest rank, and the bouts against each rival from Mochiyama to Shirotaka.
fn totals(tab: BrowserTab) -> Text { tab.texts(css(".record dd")).join(", ") }

fn lines(tab: BrowserTab) -> List<Text> {
  tab.texts(css(".tournaments td")).filter(it => it != "").chunks(4).map(row => row.join(" | "))
}

test "a bout is in the record as soon as it ends, and a drill never is" {
  set_time_limit(120s)
  tab = open_page()
  fight_holding(tab, ["space", "shift", "right"])
  expect report(tab)[..2] == ["Oshidashi · 3.40 s", "You beat Mochiyama"]
  for is_after_drill in [false, true] {
    if is_after_drill {
      tab.click("Practice")
      fight_holding(tab, ["space", "shift", "right"])
      expect report(tab)[1] == "You beat Mochiyama"
    }

    tab.click("Career")
    expect tab.is_visible("No finished tournament yet.")
    expect totals(tab) == "0, Maegashira 4, 1–0, 0–0, 0–0, 0–0, 0–0, 0–0, 0–0"
    tab.click("Close")
  }
}

test "a finished tournament is listed once, from its ceremony on" {
  tab = page_with(save_of(wins: results.upsets()))
  for is_next_begun in [false, true] {
    if is_next_begun { tab.click("Next tournament") }
    tab.click("Career")
    expect lines(tab) == ["1 | Maegashira 4 | 7–0 | You"]
    expect totals(tab) == "1, Maegashira 2, 1–0, 1–0, 1–0, 1–0, 1–0, 1–0, 1–0"
    tab.click("Close")
  }
}

test "opening the record pauses a bout, which stays paused behind it" {
  tab = open_page()
  start_bout(tab)
  tab.click("Career")
  tab.press("p")
  wait(10s)
  tab.press("escape")
  expect tab.is_visible("Paused") and not tab.is_visible("Your career")
}

// Only the first tournament differs from the rest.
fn career_of_200() -> Text {
  finished = [Entry { rank: :ozeki, wins: 6, champion: :aozora }]
    + List.filled(199, Entry { rank: :maegashira_4, wins: 2, champion: :mochiyama })
  save_of(finished: finished, tallies: List.filled(8, career.Tally { won: 100, lost: 114 }))
}

test "a career of 200 tournaments lists them all, newest first, and fits a phone" {
  set_time_limit(120s)
  tab = page_with(career_of_200())
  tab.resize(360, 740)
  expect tab.is_visible("Tournament 201") and not tab.overflows_horizontally(css("html"))
  tab.click("Career")
  expect totals(tab).starts_with("1, Ozeki, 100–114")
  expect lines(tab)[0] == "200 | Maegashira 4 | 2–5 | Mochiyama"
  box = tab.bounding_box(css(".record"))
  expect box.x >= 0.0
    and box.x + box.width <= 360.0
    and box.y >= 0.0
    and box.y + box.height <= 740.0
  expect not tab.overflows_horizontally(css(".record"))
  expect not tab.overflows_horizontally(css(".tournaments > div"))

  var seen = Set<Text>()
  for _ in 0..40 {
    for line in lines(tab) { seen.add(line) }
    tab.scroll_by(css(".tournaments > div"), 0.0, 200.0)
    wait(100ms)
  }

  expect seen.size == 200 and lines(tab).last() == "1 | Ozeki | 6–1 | You"
}

// The page wrote these results before it had careers, for a player who charged on three days.
const old_wins: List<(Text, Text)> = [
  ("aozora", "mochiyama"), ("shirotaka", "inoshishi"), ("yanagi", "kaminari"),
  ("kitsunebi", "iwakabe"), ("inoshishi", "aozora"), ("mochiyama", "yanagi"),
  ("shirotaka", "iwakabe"), ("kaminari", "kitsunebi"), ("yanagi", "aozora"),
  ("inoshishi", "iwakabe"), ("kitsunebi", "mochiyama"), ("shirotaka", "kaminari"),
]

test "a save from before there were careers is the first tournament of one, where it stood" {
  // This is written out by hand, since it has to be the very text that the page wrote then.
  wins = old_wins.map(((winner, loser)) => json.fill(`{"winner":?,"loser":?}`, winner, loser))
  seen = `{"rikishi":"aozora","habits":{"opening":"charge","leaned_hard":true,"gave_way":false}}`
  tab = page_with(
    "\{\"wins\":[{wins.join(",")}],\"sightings\":[{seen},{seen},{seen}],\"latest_ticks\":910,\"restarts\":2}"
  )
  expect tab.is_visible("Tournament 1") and tab.is_visible("Day 4 of 7")
  expect tab.texts(css("h2")) == ["Iwakabe"]
  expect billing(tab) == "He's Komusubi. You're Maegashira 4, and 0–0 against him."
  expect tab.is_visible("From your last 3 bouts: you charged at the start, you lean hard.")
  expect standings(tab) == [
    "Shirotaka 3–0", "Inoshishi 2–1", "Yanagi 2–1", "Kitsunebi 2–1",
    "You 1–2", "Mochiyama 1–2", "Kaminari 1–2", "Iwakabe 0–3",
  ]

  tab.click("Career")
  expect totals(tab) == "0, Maegashira 4, 1–0, 0–1, 0–1, 0–0, 0–0, 0–0, 0–0"
}

test "on a phone, the first tournament's rank reads in full" {
  tab = phone_with(save_of(wins: results.upsets()))
  tab.tap("Career")
  tab.resize(each(390, 320), 800)
  expect lines(tab) == ["1 | Maegashira 4 | 7–0 | You"]
  expect not tab.overflows_horizontally(css(".tournaments td", text: "Maegashira 4"))
  expect not tab.overflows_horizontally(css("html"))
}

test "every rank, record and champion in the list shows whole on any phone" {
  set_time_limit(120s)
  finished = List.filled_by(each(8, 1000), i => Entry {
    rank: Rank.all[i % 8],
    wins: i % 8,
    champion: Rikishi.all[i % 8],
  })

  tab = phone_with(save_of(finished: finished))
  tab.tap("Career")
  expect lines(tab).size >= 8
  expect_whole_on_phones(tab, ".tournaments")
}

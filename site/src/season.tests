import test_tabs { BrowserTab, becomes_true, css, wait }
import ./playing {
  charge, fight_holding, let_go, move_on, open_page, page_with, report, saved_in, standings,
  start_bout, store_save, waits_for, win_first_bout,
}
import ./rules/career { Entry }
import ./rules/results
import ./rules/saves { save_of, seen }
import ./rules/schedule { Win }

with test_tabs

fn heading(tab: BrowserTab) -> List<Text> { tab.texts(css(".paper :is(.eyebrow, h2)")) }

// The rest of day 1 is fought as the page reads this.
fn first_bout_won() -> Text { save_of(wins: [Win { winner: :aozora, loser: :mochiyama }]) }

test "the first day starts with no results, and a rival who knows nothing" {
  tab = open_page()
  expect heading(tab) == ["Day 1 of 7", "Mochiyama"]
  expect tab.is_visible("Rice Cake Mountain · 132 kg to your 150")
  expect tab.texts(css("dd")) == ["Nothing yet, but every rival will be watching this bout."]
  expect standings(tab).size == 8 and standings(tab).all(row => row.ends_with(" 0–0"))
}

test "a win goes in the standings with the rest of the day, and outlasts a reload" {
  tab = open_page()
  win_first_bout(tab)
  tab.reload()
  expect heading(tab) == ["Day 2 of 7", "Inoshishi"]
  expect standings(tab)[0] == "You 1–0" and standings(tab)[4] == "Mochiyama 0–1"
  expect tab.count(css(".stars .won")) == 4 and tab.count(css(".stars .lost")) == 4
  expect tab.attribute(css("tr:has(.you) .stars"), "aria-label") == "won"
}

test "a rival who has watched the player charge steps aside when he charges again" {
  set_time_limit(120s)
  tab = open_page()
  win_first_bout(tab)
  move_on(tab)
  expect tab.texts(css("dd"))
    == ["Charged.", "From your last bout: you charged at the start, you lean hard."]
  start_bout(tab)
  charge(tab)
  expect waits_for(tab, "You lose")
  let_go(tab)
  expect tab.is_visible(
    "You had mostly charged at the start of the bouts he studied, so he charged."
  )
  move_on(tab)

  expect heading(tab) == ["Day 3 of 7", "Yanagi"]
  expect tab.attribute(css("tr:has(.you) .stars"), "aria-label") == "won, lost"
  start_bout(tab)
  charge(tab)
  expect becomes_true(
    3s,
    () => tab.is_visible("Yanagi gave way, and you went down with nobody to lean on."),
  )
}

test "a tie on the same tick is fought again" {
  tab = page_with(first_bout_won())

  // A search found that this run for the edge ends on the very tick that Inoshishi lands.
  tab.click("Fight")
  for key in ["shift", "left", "up"] { tab.key_down(key) }
  expect becomes_true(10s, () => tab.texts(css(".call")) == ["A tie"])
  expect waits_for(tab, "Continue")
  expect heading(tab) == ["Torinaoshi · 1.94 s", "A tie"]
  expect tab.texts(css(".moment")) == ["You went off balance at 0.18 s, and never got it back."]
  tab.click("Continue")
  expect heading(tab) == ["Day 2 of 7", "Inoshishi"] and standings(tab).has("You 1–0")

  // He has studied the tie, and the save has it.
  tab.reload()
  expect tab.texts(css("dd"))[1].starts_with("From your last bout: ")
}

test "a bout that's cut short by a reload is neither scored nor studied" {
  tab = open_page()
  start_bout(tab)
  charge(tab)
  wait(2s)
  tab.reload()
  expect heading(tab) == ["Day 1 of 7", "Mochiyama"] and tab.stored(:local, "basho") is none
}

test "one bout that's fought in two tabs at once counts once" {
  set_time_limit(120s)
  (one, other) = (open_page(), open_page())
  one.click("Fight")
  other.click("Fight")
  wait(20s)
  for tab in [one, other] {
    if tab.is_visible("Resume") { tab.click("Resume") }
    expect waits_for(tab, "Mochiyama beat you")
  }

  wait(1s)
  expect standings(one).has("You 0–1") and standings(other) == standings(one)
  expect notices(one) + notices(other) == [moved_on]
}

test "a bout that another tab has already settled doesn't overwrite its result" {
  tab = open_page()
  start_bout(tab)
  store_save(tab, first_bout_won())
  expect waits_for(tab, "Continue")
  expect tab.is_visible("Mochiyama beat you") and standings(tab).has("You 1–0")
}

const moved_on =
  "This bout doesn't count, because the tournament moved on in another tab after it began."

const started_over =
  "This bout doesn't count, because the tournament was started over in another tab after it began."

fn notices(tab: BrowserTab) -> List<Text> { report(tab).filter(line => line.contains("count")) }

test "a win that another tab has overtaken says that it doesn't count, and is still replayed" {
  set_time_limit(120s)
  first = open_page()
  first.click("Fight")
  first.press("p")
  second = open_page()
  fight_holding(second, [])

  charge(first)
  first.click("Resume")
  expect waits_for(first, "You beat Mochiyama")
  expect report(first)[..3] == ["Oshidashi · 3.40 s", "You beat Mochiyama", moved_on]
  expect waits_for(first, "Balance lost")
  expect standings(first).has("You 0–1") and standings(second).has("You 0–1")
  expect report(second)[1] == "Mochiyama beat you" and notices(second) == []
}

test "a win that counted says nothing of it when another tab fights the next day" {
  set_time_limit(120s)
  first = open_page()
  win_first_bout(first)
  fight_holding(open_page(), [])
  expect standings(first).has("You 1–1")
  expect report(first)[1] == "You beat Mochiyama" and notices(first) == []
}

type Meddling = practices | fights | starts_over | starts_over_and_fights

fn meddle(meddling: Meddling) {
  tab = open_page()
  if meddling == :practices { tab.click("Practice") }
  fight_holding(tab, ["shift", "left"])
  if meddling is :starts_over | :starts_over_and_fights {
    for button in ["New career", "Start over"] { tab.click(button) }
  }

  if meddling == :starts_over_and_fights { fight_holding(tab, ["shift", "left"]) }
  tab.close()
}

// Starting over on the first day leaves a tournament that looks just like the one before.
test "a result says that it doesn't count, and why, just when another tab got there first" {
  set_time_limit(120s)
  (meddling, is_during_bout) = (each(Meddling.all), each(true, false))
  tab = open_page()
  tab.click("Fight")
  tab.press("p")
  if is_during_bout { meddle(meddling) }
  save = tab.stored(:local, "basho")
  for key in ["shift", "left"] { tab.key_down(key) }
  tab.click("Resume")
  expect waits_for(tab, "Continue")
  has_counted = tab.stored(:local, "basho") != save
  if not is_during_bout { meddle(meddling) }

  expected: List<Text> = match (meddling, is_during_bout) {
    (:practices, _) | (_, false) => []
    (:fights, true) => [moved_on]
    (:starts_over | :starts_over_and_fights, true) => [started_over]
  }

  expect notices(tab) == expected and has_counted == expected.is_empty()
}

test "the notice stays with its own bout, and a tie that doesn't count isn't said to be fought again" {
  set_time_limit(120s)
  tab = page_with(first_bout_won())
  tab.click("Fight")
  for key in ["shift", "left", "up"] { tab.key_down(key) }
  store_save(tab, save_of(restarts: 1))
  expect waits_for(tab, "Continue")
  expect report(tab)[1..4] == ["A tie", started_over, "You were both beaten on the same tick."]

  for next in ["Practice", "Tournament"] {
    tab.click(next)
    tab.click("Fight")
    expect waits_for(tab, "Continue") and notices(tab) == []
  }
}

test "the notes before a bout keep the rival's starts apart from the player's" {
  sightings = [seen(:aozora, :sidestep), seen(:mochiyama, :meet), seen(:mochiyama, :charge)]
  tab = page_with(save_of(sightings: sightings))
  expect tab.texts(css("dd"))
    == ["Held back, charged.", "From your last bout: you sidestepped at the start, you give way."]
}

test "a save that can't be read starts a new career" {
  tab = page_with(`{"wins": [{"winner": "nobody"}]}`)
  expect heading(tab) == ["Day 1 of 7", "Mochiyama"]
}

test "the rivals remember the last tournament, until a yes to a new career erases everything" {
  set_time_limit(180s)
  tab = open_page()
  first_screen = tab.screen()
  while tab.is_visible("Fight") {
    fight_holding(tab, ["space", "shift", "right"])
    tab.click("Continue")
  }

  tab.click("Next tournament")
  expect standings(tab).size == 8 and standings(tab).all(row => row.ends_with(" 0–0"))
  expect tab.texts(css("dd")).last()
    == "From your last bout: you charged at the start, you lean hard."

  (screen, save) = (tab.screen(), saved_in(tab))
  for button in ["New career", "Cancel"] { tab.click(button) }
  expect tab.screen() == screen and saved_in(tab) == save
  for button in ["New career", "Start over"] { tab.click(button) }
  expect tab.screen() == first_screen
  expect saved_in(tab).career() == Basho().career()
}

test "tabs and reloads at a ceremony move each rank once, and a bout from before it doesn't count" {
  set_time_limit(120s)
  wins = results.upsets()
  paused = page_with(save_of(wins: wins[..24]))
  paused.click("Fight")
  paused.press("p")
  (one, other) = (page_with(save_of(wins: wins)), open_page())
  one.reload()
  expect one.is_visible("You take the cup") and other.is_visible("You take the cup")
  for tab in [one, other] {
    if tab.is_visible("Next tournament") { tab.click("Next tournament") }
  }

  paused.click("Resume")
  expect waits_for(paused, "Continue") and notices(paused) == [moved_on]
  paused.click("Continue")
  for tab in [one, other, paused] {
    expect tab.is_visible("Tournament 2") and heading(tab) == ["Day 1 of 7", "Inoshishi"]
  }

  career = saved_in(one).career()
  expect saved_in(one).banzuke == Basho().banzuke.after(wins) and career.finished.size == 1
  expect career.against(:shirotaka).won == 1 and career.against(:shirotaka).lost == 0
}

test "a tab that hasn't heard of a later tournament neither undoes it nor skips past it" {
  set_time_limit(120s)
  is_at_ceremony = each(true, false)
  tab = page_with(save_of(wins: results.upsets()[..if is_at_ceremony { 28 } else { 24 }]))
  first = Entry { rank: :maegashira_4, wins: 7, champion: :aozora }
  store_save(tab, save_of(wins: results.upsets(), finished: [first]), is_heard: false)
  save = saved_in(tab)
  if is_at_ceremony {
    tab.click("Next tournament")
  } else {
    fight_holding(tab, ["shift", "left"])
    expect notices(tab) == [moved_on]
    tab.click("Continue")
  }

  expect saved_in(tab) == save and save.number() == 2 and tab.is_visible("You take the cup")
}

test "a career goes on for as long as its tab is open, though the browser has no room to save it" {
  set_time_limit(120s)
  tab = page_with(save_of(wins: results.upsets()))
  tab.set_storage_full(true)
  tab.click("Next tournament")
  fight_holding(tab, [])
  expect notices(tab) == []
    and standings(tab).has("You 0–1")
    and tab.is_visible("Inoshishi beat you")
}

test "the notes before a bout say that the player keeps away, once he has been seen to" {
  tab = open_page()
  fight_holding(tab, ["left"])
  move_on(tab)
  expect tab.texts(css("dd"))[1]
    == "From your last bout: you held back at the start, you keep away."
}

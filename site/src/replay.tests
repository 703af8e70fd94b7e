import test_tabs { BrowserTab, css, wait }
import ./playing { gauge, open_page, page_with, start_bout, waits_for }
import ./rules/balance
import ./rules/bout { Side }
import ./rules/film { Film }
import ./rules/finish { Finish }
import ./rules/results
import ./rules/roster { build_of, style_of }
import ./rules/saves { save_of, seen }
import ./rules/scripted

with test_tabs

// The first bout as the rules play it, with a player who does nothing.
fn idle_bout() -> (Film, Int) {
  played =
    scripted.against_rival(:stand, style_of(:mochiyama).usual_plan, build: build_of(:mochiyama))
  (played, Finish.of(played)?.moment() else panic("he lost his balance"))
}

fn lose_first_bout() -> BrowserTab {
  tab = open_page()
  start_bout(tab)
  expect waits_for(tab, "Replay")
  tab
}

test "a result replays the moment when balance was lost, holds it, and plays on to the end" {
  (played, lost_at) = idle_bout()
  tab = lose_first_bout()
  expect tab.value("Replay position") == "{lost_at - 45}"
  expect waits_for(tab, "Balance lost")
  wait(1s)
  expect tab.value("Replay position") == "{lost_at}" and tab.is_visible("Feet needed here")
  expect tab.count(css(".fault")) == 0
  wait(10s)
  expect tab.value("Replay position") == "{played.frames.size - 1}"
  expect tab.count(css(".fault")) == 1 and not tab.is_visible("Balance lost")
}

test "the report says who won, how and when" {
  (played, lost_at) = idle_bout()
  tab = lose_first_bout()
  expect tab.texts(css("[aria-label=Result] :is(h2, p)"))[..4] == [
    "Oshidashi · {pace.seconds_at(played.frames.size - 1)} s",
    "Mochiyama beat you",
    "Mochiyama pushed you out of the ring.",
    "You went off balance at {pace.seconds_at(lost_at)} s, and never got it back.",
  ]

  tab.click("{pace.seconds_at(lost_at)} s")
  wait(5s)
  expect tab.is_visible("Balance lost")
}

test "the slider stops the replay where it's put, and Replay starts it again" {
  (_, lost_at) = idle_bout()
  tab = lose_first_bout()
  tab.type("Replay position", "25")
  wait(3s)
  expect tab.texts(css(".clock")) == ["0.30 s"]
  tab.click("Replay")
  expect waits_for(tab, "Balance lost")
  tab.click("Replay")
  expect tab.value("Replay position") == "{lost_at - 45}"
  expect waits_for(tab, "Balance lost")
}

test "the replay draws the weight and reads the gauges of the tick that's chosen" {
  (played, _) = idle_bout()
  (east, west) = (played.frames[200].east, played.frames[200].west)
  tab = lose_first_bout()
  tab.type("Replay position", "200")
  expect tab.attribute(css(".balance .weight"), "transform")
    == "translate({(F64(east.position.x) / 10_000.0).to_fixed(1)} 0.0)"
  expect gauge(tab, "Your lean") == east.lean().length() / 7800
  expect gauge(tab, "His lean") == west.lean().length() / 7800
  expect gauge(tab, "Your lean") != gauge(tab, "His lean")
}

test "the chart draws each man's own sway, and shades from the moment on" {
  (played, lost_at) = idle_bout()
  tab = lose_first_bout()
  expect tab.attribute(css(".chart .lost"), "x") == "{lost_at}"
  for (side, name) in [(Side.east, "aozora"), (Side.west, "mochiyama")] {
    points = tab.attribute(css("polyline.colors-{name}"), "points") else ""
    expect points.contains(" 200,{balance.sway(played.frames[200], side).length() / 10_000} ")
  }
}

test "a tie replays the rival if he lost his balance first" {
  // A search found that a charge ties with Kaminari on day 6, given this to study and this timing.
  sightings = [seen(:aozora, :sidestep, leaned_hard: true)]
  tab = page_with(save_of(wins: results.before_day(6), sightings: sightings, latest_ticks: 47))
  tab.click("Fight")
  for key in ["shift", "right"] { tab.key_down(key) }
  expect waits_for(tab, "Balance lost")
  expect tab.texts(css("h2")) == ["A tie"] and tab.value("Replay position") == "140"
  expect tab.texts(css(".moment"))
    == ["Kaminari went off balance at 1.68 s, and never got it back."]

  // The marks are on him, and he starts 85 cm to the right.
  tab.type("Replay position", "0")
  expect tab.attribute(css(".balance .weight"), "transform") == "translate(85.0 0.0)"
  expect (tab.attribute(css(".sway circle"), "transform") else "").starts_with("translate(8")
}

test "a man who walks out in balance is shown his last steps" {
  tab = open_page()
  tab.click("Fight")
  for key in ["space", "left"] { tab.key_down(key) }
  expect waits_for(tab, "Replay")
  expect tab.texts(css(".moment")) == ["You stayed in balance, but ran out of ring."]
  expect tab.attribute("Replay position", "max") == "270" and tab.value("Replay position") == "225"
  wait(5s)
  expect tab.value("Replay position") == "270" and tab.count(css(".fault")) == 1
}

// Whether the player's gauge, or the ring round the beaten man's feet, is green.
fn shows_green(tab: BrowserTab) -> Bool {
  tab.count(css(".steady [aria-label='Your lean'], .balance.steady")) > 0
}

test "a man who's driven out isn't green when the replay holds at his moment" {
  tab = lose_first_bout()
  expect waits_for(tab, "Balance lost")
  expect tab.texts(css(".clock")) == ["3.76 s"] and tab.count(css(".balance")) == 1
  expect not shows_green(tab) and tab.count(css(".reeling")) == 2
  tab.type("Replay position", "0")
  expect shows_green(tab)
}

test "nowhere in a replay is a man green unless his soles can hold him" {
  set_time_limit(120s)
  (played, _) = idle_bout()
  tab = lose_first_bout()
  for tick in 0..played.frames.size by 8 {
    tab.type("Replay position", "{tick}")
    bout = played.frames[tick]
    for (side, label) in [(Side.east, "Your lean"), (Side.west, "His lean")] {
      is_steady =
        balance.sway(bout, side).is_within(220_000) and bout.man(side).lean().is_within(220_000)
      expect (tab.count(css(".steady [aria-label='{label}']")) == 1) == is_steady
      if side == :east { expect shows_green(tab) == is_steady }
    }
  }
}

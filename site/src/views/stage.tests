import test_tabs { BoundingBox, BrowserTab, css, wait }
import ../playing { fight_holding, open_page, reload_with, start_bout, waits_for }
import ../rules/results
import ../rules/saves { save_of, seen }

with test_tabs

// The camera then jumps to its place, so that a test needn't wait for it.
fn still_page() -> BrowserTab {
  tab = open_page()
  tab.set_reduced_motion(true)
  tab
}

fn is_inside(inner: BoundingBox, outer: BoundingBox) -> Bool {
  outer.x <= inner.x <= inner.x + inner.width <= outer.x + outer.width
    and outer.y <= inner.y <= inner.y + inner.height <= outer.y + outer.height
}

fn is_referee_cut(tab: BrowserTab) -> Bool {
  if tab.count(css(".referee")) == 0 { return false }
  referee = tab.bounding_box(css(".referee"))
  not is_inside(referee, tab.bounding_box(css(".stage")))
    or tab.bounding_boxes(css(".plate")).any(plate => plate.overlaps(referee))
}

test "the referee isn't cut in two when the replay holds" {
  tab = still_page()
  fight_holding(tab, [])
  expect waits_for(tab, "Balance lost")
  expect not is_referee_cut(tab)
}

test "wherever a replay's camera goes, on any screen, the referee is whole or gone" {
  set_time_limit(120s)
  tab = still_page()
  fight_holding(tab, [each("left", "up", "down")])
  for (width, height) in [(1280, 800), (390, 800), (844, 390)] {
    tab.resize(width, height)
    for tick in [0, 60, 120] {
      tab.type("Replay position", "{tick}")
      expect not is_referee_cut(tab)
    }
  }

  tab.click("Continue")
  expect tab.count(css(".referee")) == 1 and not is_referee_cut(tab)
}

// A line's box is about a fifth taller than the size of its letters.
fn is_legible(tab: BrowserTab, target: Str) -> Bool {
  tab.bounding_boxes(target).all(line => line.height >= 12.0 * 1.2)
}

test "on a phone, the word at the pointer and the replay's label are at least 12 pixels" {
  tab = still_page()
  tab.resize(390, 800)
  expect is_legible(tab, css(".tether text"))
  fight_holding(tab, [])
  expect waits_for(tab, "Balance lost")
  expect is_legible(tab, css(".sway text"))
}

test "every word in the ring is legible and whole on a phone, whichever way up it's held" {
  set_time_limit(120s)
  (width, height) = each((390, 800), (360, 640), (844, 390))
  words = css(".stage text")
  tab = still_page()
  tab.resize(width, height)
  expect is_legible(tab, words)

  // He's far from the other man when he goes, which puts his label near the side of the picture.
  fight_holding(tab, ["shift", "left"])
  tab.type("Replay position", "155")
  expect is_legible(tab, words)
  expect is_inside(tab.bounding_box(words), tab.bounding_box(css(".stage")))
}

// It's day 5, and Kitsunebi expects a sidestep, but not that the player will keep away.
fn facing_kitsunebi() -> Text {
  save_of(wins: results.before_day(5), sightings: [seen(:aozora, :sidestep)])
}

test "a man who's pushed out at the far side shows through the winner, but only in the replay" {
  set_time_limit(120s)
  tab = still_page()
  reload_with(tab, facing_kitsunebi())
  for key in ["space", "up"] { tab.key_down(key) }
  tab.click("Fight")
  expect waits_for(tab, "You lose") and tab.count(css(".faded")) == 0
  expect waits_for(tab, "Balance lost")
  expect tab.count(css(".faded .colors-kitsunebi")) == 8
    and tab.count(css(".faded .colors-aozora")) == 0
  expect tab.count(css(".part.colors-aozora")) == 8
    and tab.count(css(".part.colors-kitsunebi")) == 8

  // The words are clear of his feet, and of the ring that's drawn between them.
  words = tab.bounding_box(css(".sway text"))
  expect not tab.bounding_boxes(css(".part.colors-aozora, .balance")).any(it => it.overlaps(words))

  // They start side by side.
  tab.type("Replay position", "0")
  expect tab.count(css(".faded")) == 0
}

test "nobody is faded if the beaten man is beside the winner, or on the near side" {
  set_time_limit(120s)
  keys: List<Text> = each([], ["space", "down"])
  tab = still_page()
  reload_with(tab, facing_kitsunebi())
  fight_holding(tab, keys)
  expect waits_for(tab, "Balance lost") and tab.is_visible("Kitsunebi beat you")
  expect tab.count(css(".faded")) == 0
}

fn shows_thrust(tab: BrowserTab) -> Bool { tab.count(css(".colors-aozora .streak")) > 0 }

test "a thrust at thin air shows from the first tick, and only on the player" {
  tab = open_page()
  start_bout(tab)
  expect not shows_thrust(tab)
  tab.press("shift+f")
  wait(100ms)
  expect shows_thrust(tab) and tab.count(css(".colors-mochiyama .streak")) == 0
  wait(400ms)
  expect not shows_thrust(tab)
}

test "the replay shows a thrust at 1.50 s when it's dragged back there, and F adds none" {
  set_time_limit(120s)
  tab = open_page()
  start_bout(tab)
  tab.key_down("space")
  wait(1500ms)
  tab.press("f")
  expect waits_for(tab, "Continue")
  for (tick, is_out) in [(200, false), (160, true), (125, true), (124, false), (0, false)] {
    tab.type("Replay position", "{tick}")
    tab.press("f")
    wait(100ms)
    expect shows_thrust(tab) == is_out
  }
}

fn call(tab: BrowserTab) -> Text { tab.texts(css(".call")).join("") }

test "the call over the ring gives the aim, then the start, and then gets out of the way" {
  tab = open_page()
  tab.key_down("left")
  expect tab.texts(css(".tether text")) == ["Back off"]
  expect call(tab) == "Put him out of the ring, or down on the clay"
  tab.click("Fight")
  expect call(tab) == "Ready…"

  // The crouch takes 1.6 s, so these are at 0.10, 0.50 and 0.70 s.
  for (pause, words) in [(1700ms, "Hakkeyoi!"), (400ms, "Hakkeyoi!"), (200ms, "")] {
    wait(pause)
    expect call(tab) == words
  }
}

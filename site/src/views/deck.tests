import test_tabs { BrowserTab, css, role, wait }
import ../bouts { pressing }
import ../playing { gauge, move_on, open_page, open_touch_screen, start_bout, waits_for }
import ../rules/vector { Vector }

with test_tabs

fn breath(tab: BrowserTab) -> Int { gauge(tab, "Your breath") }

// The bout is on its first tick, with Space and Right held.
fn leaning_page() -> BrowserTab {
  tab = open_page()
  start_bout(tab)
  for key in ["space", "right"] { tab.key_down(key) }
  tab
}

// Plays the bout out, and compares its replay with what the rules give for thrusts on these ticks.
fn expect_thrusts(tab: BrowserTab, starts: [Int]) {
  frames = pressing(starts, Vector { x: 620 }, true).frames
  expect waits_for(tab, "Continue")
  expect tab.attribute("Replay position", "max") == "{frames.size - 1}"
  for tick in [125, 126, 250, 251, frames.size - 1] {
    tab.type("Replay position", "{tick}")
    expect breath(tab) == frames[tick].east.stance.breath / 1000
  }
}

test "F at 1.50, 2.00 and 3.00 s makes two thrusts, with or without a pause in which it's pressed" {
  set_time_limit(120s)
  pauses = each(false, true)
  tab = leaning_page()
  wait(1500ms)
  expect not tab.is_disabled("Thrust")
  tab.press("f")
  wait(500ms)
  expect tab.is_disabled("Thrust")
  tab.press("f")

  // A pause drops any part of a tick, and 2.10 s is the next frame that ends on a whole one.
  wait(100ms)
  if pauses {
    tab.press("p")
    wait(10s)
    tab.press("f")
    tab.press("p")
    tab.press("f")
    wait(1600ms)
  }

  wait(800ms)
  expect tab.is_disabled("Thrust")
  wait(100ms)
  expect not tab.is_disabled("Thrust")
  tab.press("f")
  expect_thrusts(tab, [125, 250])
}

test "a key that's kept down is one thrust, whether it's F or Enter on the button" {
  set_time_limit(120s)
  key = each("f", "enter")
  tab = leaning_page()
  tab.focus("Thrust")
  wait(1500ms)
  tab.key_down(key)
  for _ in 0..8 {
    wait(500ms)
    tab.key_repeat(key)
  }

  tab.key_up(key)
  expect_thrusts(tab, [125])
}

test "the button thrusts as it goes down, and not again when it's let go" {
  set_time_limit(120s)
  tab = open_page()
  start_bout(tab)
  tab.hover("Thrust")
  tab.pointer_down()
  wait(200ms)
  expect breath(tab) < 92
  wait(2s)
  tab.pointer_up()
  wait(200ms)
  expect not tab.is_disabled("Thrust")
}

test "letting go of Space while the mouse is down on the button isn't a second thrust" {
  set_time_limit(120s)
  tab = leaning_page()
  wait(1s)
  tab.hover("Thrust")
  tab.pointer_down()
  wait(2s)
  expect breath(tab) == 64
  tab.key_up("space")
  wait(100ms)
  expect breath(tab) >= 63 and not tab.is_disabled("Thrust")
}

test "letting go of Space doesn't bring back a press that was refused in the crouch" {
  tab = open_page()
  tab.click("Fight")
  for key in ["space", "right"] { tab.key_down(key) }
  tab.hover("Thrust")
  tab.pointer_down()
  wait(2200ms)
  expect breath(tab) == 96
  tab.key_up("space")
  wait(100ms)
  expect breath(tab) >= 95 and not tab.is_disabled("Thrust")
}

test "no key thrusts as it's let go, whatever is on the button and whichever keys are still down" {
  set_time_limit(120s)
  (holder, modifier) = (each("mouse", "finger", "focus"), each("alt", "shift", "meta"))
  keys: List<Text> = ["space", "enter", "f", "right"]
  tab = open_page()
  tab.click("Fight")
  tab.focus("Thrust")
  tab.key_down(modifier)
  for key in keys { tab.key_down(key) }
  if holder == "finger" { tab.finger_down("Thrust", 20.0, 20.0) }
  if holder == "mouse" {
    tab.hover("Thrust")
    tab.pointer_down()
  }

  wait(1700ms)
  for key in keys + [modifier] {
    tab.key_up(key)
    wait(100ms)
    expect not tab.is_disabled("Thrust") and breath(tab) > 90
  }
}

// Enter makes the same click as a screen reader does.
test "Enter on the button thrusts, even just as Space is let go" {
  tab = leaning_page()
  tab.key_up("space")
  tab.press_in("Thrust", "enter")
  wait(100ms)
  expect tab.is_disabled("Thrust") and breath(tab) < 91
}

test "Space only sinks, even when the button has the focus" {
  tab = open_page()
  start_bout(tab)
  tab.click("Thrust")
  wait(1600ms)
  expect tab.is_focused("Thrust") and not tab.is_disabled("Thrust")
  tab.press("space")
  wait(200ms)
  expect not tab.is_disabled("Thrust")
}

test "F thrusts with Shift or Caps Lock, in a bout or a drill, but Ctrl and F is the browser's" {
  set_time_limit(120s)
  (key, is_drill) = each(("shift+f", false), ("F", false), ("f", true), ("ctrl+f", false))
  tab = open_page()
  if is_drill { tab.click("Practice") }
  start_bout(tab)
  tab.press(key)
  wait(200ms)
  expect breath(tab) == (if key == "ctrl+f" { 100 } else { 90 })
}

test "F does nothing before the bout begins, then or later" {
  tab = open_page()
  tab.press("f")
  tab.click("Fight")
  tab.press("f")
  wait(1500ms)
  expect tab.is_disabled("Thrust") and breath(tab) == 100
  wait(400ms)
  expect not tab.is_disabled("Thrust") and breath(tab) == 100
}

test "F does nothing in a pause, or in the crouch after it, though he has breath for it" {
  tab = open_page()
  start_bout(tab)
  wait(500ms)
  for key in ["p", "f", "p", "f"] { tab.press(key) }
  expect tab.is_disabled("Thrust")
  wait(2s)
  expect not tab.is_disabled("Thrust") and breath(tab) == 100
}

test "F does nothing once the bout has ended, and isn't saved for the next" {
  set_time_limit(120s)
  tab = open_page()
  start_bout(tab)
  expect waits_for(tab, "You lose")
  tab.press("f")
  expect waits_for(tab, "Continue")
  tab.type("Replay position", "125")
  before = tab.screen()
  tab.press("f")
  wait(1s)
  expect tab.screen() == before and breath(tab) == 100
  move_on(tab)
  start_bout(tab)
  wait(300ms)
  expect not tab.is_disabled("Thrust") and breath(tab) == 100
}

test "a thrust in a drill that's left at once isn't carried into the next" {
  tab = open_page()
  tab.click("Practice")
  start_bout(tab)
  tab.press("f")
  tab.click("2. Give way")
  start_bout(tab)
  wait(300ms)
  expect not tab.is_disabled("Thrust") and breath(tab) == 100
}

test "the button is dimmed for a man who's rested, but has less than a tenth of his breath" {
  set_time_limit(120s)
  tab = leaning_page()
  while breath(tab) >= 10 {
    tab.press("f")
    wait(1500ms)
  }

  expect tab.is_disabled("Thrust") and not tab.is_disabled("Sink")
}

test "on a phone the three buttons show whole, and a third finger thrusts" {
  set_time_limit(120s)
  tab = open_touch_screen(390, 800)
  tab.tap("Fight")
  wait(2s)
  for label in ["Pause", "Sink", "Thrust"] {
    box = tab.bounding_box(label)
    expect box.x >= 0.0 and box.x + box.width <= 390.0 and box.y + box.height <= 800.0
    expect box.y + box.height <= tab.bounding_box(css("aside")).y
    expect not tab.overflows_horizontally(label)
  }

  expect not tab.overflows_horizontally(css("html"))
  tab.finger_down(role(:img, "The ring"), 300.0, -64.0)
  tab.finger_down("Sink", 20.0, 20.0, finger: 2)
  before = breath(tab)
  tab.finger_down("Thrust", 20.0, 20.0, finger: 3)
  tab.finger_up(finger: 3)
  wait(100ms)
  expect 10 <= before - breath(tab) <= 12
  expect tab.attribute("Sink", "aria-pressed") == "true"
  expect tab.texts(css(".tether text")) == ["All in"]
}

test "the hints and the help explain the thrust" {
  tab = open_page()
  expect tab.texts(css(".hint li")).has("Press F or Thrust to push harder, using breath.")
  tab.click("How to play")
  expect tab.has_text(role(:dialog), "It costs a tenth of your breath")
}

test "the hints and the buttons stay inside the deck during a bout, on any screen" {
  set_time_limit(120s)
  tab = open_page()
  tab.click("Fight")
  for (width, height) in [
    (1280, 800), (1024, 768), (900, 700), (600, 900), (320, 568), (932, 430), (844, 390),
  ] {
    tab.resize(width, height)
    deck = tab.bounding_box(css(".deck"))
    for box in tab.bounding_boxes(css(".deck > *")) {
      expect deck.y <= box.y and box.y + box.height <= deck.y + deck.height
      expect box.x + box.width <= deck.x + deck.width
    }
  }
}

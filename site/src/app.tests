import test_tabs { BrowserTab, css, role, wait }
import ./playing {
  charge, gauge, move_on, open_page, open_touch_screen, point_to, start_bout, waits_for,
}

with test_tabs

test "the page shows two wrestlers, each in his own colors" {
  tab = open_page()
  expect tab.count(css(".colors-aozora .belt")) == 1
  expect tab.count(css(".colors-mochiyama .belt")) == 1
}

test "a player who does nothing is pushed out" {
  tab = open_page()
  start_bout(tab)
  expect waits_for(tab, "You lose")

  // The referee's fan swings to the winner's side, which is the right.
  expect (tab.attribute(css(".fan"), "style") else "").contains("rotate: 80deg")
}

test "pointing through the first rival and sinking drives him out" {
  tab = open_page()
  start_bout(tab)
  point_to(tab, 310.0, 0.0)
  tab.key_down("space")
  expect tab.texts(css(".tether text")) == ["All in"]
  expect waits_for(tab, "You win")
  expect (tab.attribute(css(".fan"), "style") else "").contains("rotate: -80deg")
}

test "the word at the pointer says what it will do" {
  tab = open_page()
  for (x, y, word) in [(-85.0, 0.0, "Stand"), (0.0, 0.0, "Push"), (-85.0, 130.0, "Sidestep")] {
    point_to(tab, x, y)
    expect tab.texts(css(".tether text")) == [word]
  }
}

test "sinking uses breath, and standing gets it back" {
  tab = open_page()
  start_bout(tab)
  tab.key_down("space")
  wait(1500ms)
  spent = gauge(tab, "Your breath")
  expect 85 < spent < 95
  tab.key_up("space")
  wait(1s)
  expect gauge(tab, "Your breath") > spent
}

test "leaving the window pauses the bout and lets go of the keys" {
  tab = open_page()
  start_bout(tab)
  charge(tab)
  wait(1s)
  tab.hide()
  tab.show()
  breath = gauge(tab, "Your breath")
  wait(10s)
  expect tab.is_visible("Paused") and gauge(tab, "Your breath") == breath
  tab.click("Resume")
  expect tab.attribute("Sink", "aria-pressed") == "false"
  expect waits_for(tab, "You lose")
}

test "on a phone the page fits, one finger leans and another sinks" {
  tab = open_touch_screen(360, 740)
  expect not tab.overflows_horizontally(css("html"))
  tab.tap("Fight")
  tab.finger_down(role(:img, "The ring"), 300.0, -64.0)
  expect tab.attribute("Sink", "aria-pressed") == "false"
  tab.finger_down("Sink", 20.0, 20.0, finger: 2)
  expect tab.attribute("Sink", "aria-pressed") == "true"
  expect tab.texts(css(".tether text")) == ["All in"]

  tab.finger_up()
  expect tab.attribute("Sink", "aria-pressed") == "true"
  expect tab.texts(css(".tether text")) == ["Stand"]
  expect waits_for(tab, "Continue")
  expect not tab.overflows_horizontally(css("html"))
  tab.resize(800, 380)
  expect not tab.overflows_horizontally(css("html"))
}

test "Sink isn't left down if it goes away under the finger" {
  tab = open_touch_screen(1280, 800)
  tab.tap("Fight")
  tab.finger_down("Sink", 20.0, 20.0)
  expect waits_for(tab, "You lose")
  tab.finger_up()
  move_on(tab)
  wait(1s)
  tab.tap("Fight")
  expect tab.attribute("Sink", "aria-pressed") == "false"
}

test "the mouse button sinks for as long as it's down, and the arrows lean the way they point" {
  tab = open_page()
  tab.click("Fight")
  point_to(tab, 0.0, 0.0)
  tab.pointer_down()
  expect tab.attribute("Sink", "aria-pressed") == "true"
  tab.pointer_up()
  expect tab.attribute("Sink", "aria-pressed") == "false"

  // He's at -85 cm, and an arrow leans him 93 cm. The camera shortens that to 53.4 units.
  tab.key_down("up")
  expect tab.attribute(css(".tether g"), "transform") == "translate(-85.0 -117.3)"
}

test "Shift goes all in even if it went down before the bout began" {
  tab = open_page()
  tab.key_down("shift")
  tab.click("Fight")
  tab.key_down("right")
  expect tab.texts(css(".tether text")) == ["All in"]
}

type Press = before_start | before_pause | during_pause | after_pause
type Control = space | arrow | mouse

test "a control counts for just as long as it's down, whenever it was pressed" {
  set_time_limit(120s)
  (pressed, control) = (each(Press.all), each(Control.all))
  tab = open_page()
  for moment in Press.all {
    if moment == pressed { set_down(tab, control, true) }
    match moment {
      :before_start => tab.press_in("Fight", "enter")
      :before_pause | :during_pause => tab.press("p")
      :after_pause => {}
    }
  }

  expect tab.is_visible("Ready…") and is_obeyed(tab, control)
  tab.press("p")
  set_down(tab, control, false)
  tab.press("p")
  expect tab.is_visible("Ready…") and not is_obeyed(tab, control)
}

fn set_down(tab: BrowserTab, control: Control, is_down: Bool) {
  match (control, is_down) {
    (:space, true) => tab.key_down("space")
    (:space, false) => tab.key_up("space")
    (:arrow, true) => tab.key_down("right")
    (:arrow, false) => tab.key_up("right")
    (:mouse, true) => {
      point_to(tab, 0.0, 0.0)
      tab.pointer_down()
    }
    (:mouse, false) => tab.pointer_up()
  }
}

fn is_obeyed(tab: BrowserTab, control: Control) -> Bool {
  if control == :arrow {
    tab.texts(css(".tether text")) == ["Push"]
  } else {
    tab.attribute("Sink", "aria-pressed") == "true"
  }
}

test "an arrow that's pressed with Command isn't held, since a Mac wouldn't report its release" {
  tab = open_page()
  for key in ["meta", "down"] { tab.key_down(key) }
  expect tab.texts(css(".tether text")) == ["Stand"]
  for key in ["meta", "down"] { tab.key_up(key) }
  tab.key_down("down")
  expect tab.texts(css(".tether text")) == ["Sidestep"]
}

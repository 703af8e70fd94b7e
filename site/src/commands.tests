import test_tabs { css, role, wait }
import ./playing { charge, open_page, start_bout, waits_for, win_first_bout }

with test_tabs

test "P pauses and resumes, and the help pauses too" {
  tab = open_page()
  start_bout(tab)
  tab.press("p")
  expect tab.is_visible("Paused")
  tab.press("p")
  expect tab.is_visible("Ready…")
  tab.click("How to play")
  wait(10s)
  tab.click("Got it")
  expect tab.is_visible("Paused")
}

test "P pauses while the player is going all in with Shift" {
  tab = open_page()
  start_bout(tab)
  charge(tab)
  tab.press("p")
  expect tab.is_visible("Paused")
}

test "every shortcut works while any control is held" {
  set_time_limit(120s)
  (held, action) = (each("shift", "space", "right"), each(Action.all))
  tab = open_page()
  tab.click("Fight")
  if action == :replay {
    expect waits_for(tab, "Continue")
    tab.type("Replay position", "0")
  }

  if action == :thrust { wait(2s) }
  sign = match action {
    :thrust => css(".thrust[aria-disabled=true]")
    :pause => "Paused"
    :replay => "Balance lost"
    :mute => "Unmute"
    :help => "Got it"
  }

  tab.key_down(held)
  expect not tab.is_visible(sign)
  tab.press(all.first_where(command => command.id == action)?.keys else panic("it has no key"))
  expect waits_for(tab, sign)
}

test "a new career has to be confirmed" {
  tab = open_page()
  expect tab.is_disabled("New career")
  win_first_bout(tab)
  tab.click("New career")
  tab.press("escape")
  expect tab.is_visible("You beat Mochiyama") and tab.count(css(".stars .won")) == 4
  tab.click("New career")
  tab.click("Start over")
  wait(3s)
  expect tab.is_visible("Day 1 of 7") and tab.is_visible("Fight")
  expect tab.count(css(".stars .won")) == 0
}

test "Space starts a bout, but holding it past the end doesn't skip the replay" {
  tab = open_page()
  tab.press("space")
  charge(tab)
  expect waits_for(tab, "Continue")
  tab.key_repeat("space")
  tab.key_up("space")
  expect tab.is_visible("Continue")
  tab.press("space")
  expect tab.is_visible("Day 2 of 7")
}

test "muting is remembered, and M undoes it" {
  tab = open_page()
  tab.click("Mute")
  tab.reload()
  expect tab.is_visible("Unmute")
  tab.press("m")
  expect tab.is_visible("Mute")
}

test "clicking and typing at random breaks nothing" {
  set_time_limit(120s)
  open_page().run_random_steps(40)
}

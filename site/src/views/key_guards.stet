// A browser presses the focused button as Enter goes down or repeats, and as Space comes up. But
// Space also sinks, and the focus moves by itself from one button to the next. These are all the
// guards against a press that nobody meant. None of them stops a click or a tap.
import ../controls
import ../ringside

// For this long after "Continue", a key may be a second press that was meant for it.
const double_press_time = 1s

// This is none after a reload, so that a key then works at once.
var continued_at: MonotonicTime? = none

// Anywhere on the page, a control does nothing else during a bout. And a Space that's still down
// when the bout ends mustn't press the button that comes up next.
pub fn page_key_down(event: KeyEvent) {
  if not controls.is_control(event) { return }
  if ringside.is_under_way or event.key == " " and event.repeat { event.prevent_default() }
}

// Space would press a button as it's let go, even if it's the mouse that holds that button down.
pub fn page_key_up(event: KeyEvent) {
  if ringside.is_under_way and event.key == " " { event.prevent_default() }
}

// An Enter that's kept down on "Thrust" is one press.
pub fn thrust_key_down(event: KeyEvent) {
  if event.key == "Enter" and event.repeat { event.prevent_default() }
}

pub fn note_continue() { @continued_at = Clock.monotonic() }

fn has_just_continued() -> Bool {
  @continued_at is some(time) and Clock.monotonic() - time < double_press_time
}

// The ceremony's button takes over the focus from "Continue", so it only takes a fresh key: one
// that didn't go down too soon after that, however long it's then held.
pub helper fresh_keys_only() {
  var has_heard_fresh_space = false

  pub fn key_down(event: KeyEvent) {
    if event.key is not " " | "Enter" { return }
    if event.repeat or has_just_continued() { return event.prevent_default() }
    if event.key == " " { @has_heard_fresh_space = true }
  }

  pub fn key_up(event: KeyEvent) {
    if event.key == " " and not @has_heard_fresh_space { event.prevent_default() }
  }
}

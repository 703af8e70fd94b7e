// What the player is pointing at and holding down.
import ./picture/frame
import ./rules/aim
import ./rules/vector { Vector, whole }
import ./rules/wrestler { Intent }

const arrows: List<Text> = ["ArrowLeft", "ArrowRight", "ArrowUp", "ArrowDown"]
const arrow_effort = 620

var pointer: Vector? = none
var held_keys = Set<Text>()

// The mouse's button and the Sink button each stand in for the space bar.
var is_mouse_down = false
var is_button_down = false

pub live is_sinking = @held_keys.has(" ") or @is_mouse_down or @is_button_down

// The arrow keys steer while any are held, and otherwise the pointer does.
pub fn intent_at(position: Vector) -> Intent {
  lean = match @pointer {
    some(target) if not arrows.any(key => @held_keys.has(key)) => aim.lean_toward(target, position)
    else => arrow_lean()
  }

  Intent { lean, is_sinking: @is_sinking }
}

fn arrow_lean() -> Vector {
  way = Vector { x: axis("ArrowLeft", "ArrowRight"), y: axis("ArrowUp", "ArrowDown") }
  way.direction().scaled(if @held_keys.has("Shift") { whole } else { arrow_effort })
}

fn axis(backward: Str, forward: Str) -> Int {
  (Int(@held_keys.has(forward)) - Int(@held_keys.has(backward))) * whole
}

// A key that goes down with Command isn't one, since a Mac would never report that it was let go.
pub fn is_control(event: KeyEvent) -> Bool {
  not event.meta and (event.key is " " | "Shift" or arrows.has(event.key))
}

pub fn hold(key: Str) {
  @held_keys.add(key)
  if arrows.has(key) { @pointer = none }
}

pub fn release(key: Str) { _ = @held_keys.swap_remove(key) }

pub fn set_button(is_down: Bool) { @is_button_down = is_down }

pub fn release_mouse() { @is_mouse_down = false }

pub fn follow(event: PointerEvent) { @pointer = frame.place_under(event) }

// A finger or a pen has to touch the screen to point, so only a mouse sinks by pressing.
pub fn press(event: PointerEvent) {
  follow(event)
  if is_mouse(event) and event.button == 0 { @is_mouse_down = true }
}

pub fn lift(event: PointerEvent) {
  if is_mouse(event) { release_mouse() } else { @pointer = none }
}

fn is_mouse(event: PointerEvent) -> Bool { not event.touch and not event.pen }

// A key that's let go in another window is never reported.
task let_go_on_blur {
  loop {
    await Window.wait_for(["blur"])
    @held_keys = Set<Text>()
    @is_mouse_down = false
    @is_button_down = false
  }
}

// The part of the scene that always shows. It's centered in the SVG, and the hall fills the rest.
import ../rules/ring { cm }
import ../rules/vector { Vector }
import ./space { floor_squash, height_squash }

const left = -320.0
const top = -310.0
const width = 640.0
const height = 530.0
pub const view_box: Text = "{left} {top} {width} {height}"

// The pointer moves at the height of a wrestler's belly, so pointing at a man means leaning on him.
pub const pointer_height = 78.0

// The place on the floor that's under the pointer, given its pixels within the SVG.
pub fn place_under(event: PointerEvent) -> Vector {
  scale = max(min(event.width / width, event.height / height), 0.01)
  x = (event.x - event.width / 2.0) / scale + left + width / 2.0
  screen_y = (event.y - event.height / 2.0) / scale + top + height / 2.0
  y = (screen_y + pointer_height * height_squash) / floor_squash
  Vector { x: micrometers(x), y: micrometers(y) }
}

// A drag can go far outside the page, so this stops at 100 meters.
fn micrometers(centimeters: F64) -> Int {
  (centimeters * F64(cm)).to_int_clamped(-10_000 * cm, 10_000 * cm)
}

test "the pointer is placed alike, however the SVG is shaped" {
  wide = place_under(PointerEvent { x: 1200.0, y: 492.0, width: 2000.0, height: 1060.0 })
  tall = place_under(PointerEvent { x: 210.0, y: 490.5, width: 320.0, height: 1000.0 })
  expect wide == tall and wide.minus(Vector { x: 100 * cm }).is_within(cm)
}

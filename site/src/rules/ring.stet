// The ring, which is centered on the origin. Lengths are in micrometers, so that even a slow drift
// moves a wrestler by a whole number on each tick.
import ./vector { Vector }

pub const mm = 1000
pub const cm = 10 * mm

// A real ring is 4.55 meters across.
pub const radius = 2275 * mm

// A foot can brace against the straw from this far inside it.
const straw_reach = 14 * cm

pub fn holds(place: Vector) -> Bool { place.is_within(radius) }

pub fn is_on_straw(place: Vector) -> Bool {
  holds(place) and not place.is_within(radius - straw_reach)
}

// How far it is to the edge. This is negative outside the ring.
pub fn room_at(place: Vector) -> Int { radius - place.length() }

expect holds(Vector { x: 2_275_000 }) and not holds(Vector { x: 2_275_000, y: 1 })
expect is_on_straw(Vector { y: -220 * cm }) and not is_on_straw(Vector { y: -210 * cm })

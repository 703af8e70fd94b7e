// The picture is a view of a solid scene, from the front and a little above. Its units are
// centimeters, both in the scene and in the SVG.
import ../rules/ring { cm }
import ../rules/vector { Vector }

// The sine and cosine of the camera's angle above the floor, which is 35 degrees.
pub const floor_squash = 0.574
pub const height_squash = 0.819

// x and y are as in the rules, and z is up.
pub data Point { x: F64 = 0.0, y: F64 = 0.0, z: F64 = 0.0 }
pub Point is vector

pub const up = Point { z: 1.0 }
pub const toward_camera = Point { y: height_squash, z: floor_squash }

pub fn centimeters(length: Int) -> F64 { F64(length) / F64(cm) }

pub fn Point.on_floor(place: Vector) -> Point {
  Point { x: centimeters(place.x), y: centimeters(place.y) }
}

pub fn Point.dot(self, other: Point) -> F64 { @x * other.x + @y * other.y + @z * other.z }
pub fn Point.length(self) -> F64 { @dot(self).sqrt() }
pub fn Point.unit(self) -> Point { self / max(@length(), 0.0001) }
pub fn Point.toward(self, other: Point, share: F64) -> Point { self + (other - self) * share }
pub fn Point.at_height(self, z: F64) -> Point { Point { ..self, z } }

// The direction nearest to this one that's at right angles to `axis`.
pub fn Point.square_to(self, axis: Point) -> Point { (self - axis * @dot(axis)).unit() }

pub fn Point.cross(self, other: Point) -> Point {
  Point {
    x: @y * other.z - @z * other.y,
    y: @z * other.x - @x * other.z,
    z: @x * other.y - @y * other.x,
  }
}

pub fn Point.nearness(self) -> F64 { @dot(toward_camera) }
pub fn Point.screen_y(self) -> F64 { @y * floor_squash - @z * height_squash }

// Where this point is in the SVG, as a path or a transform needs it.
pub fn Point.drawn(self) -> Text { "{@x.to_fixed(1)} {@screen_y().to_fixed(1)}" }

pub fn path_through(points: [Point]) -> Text { "M " + points.map(it => it.drawn()).join(" L ") }

expect Point { x: 10.0, y: 100.0, z: 100.0 }.drawn() == "10.0 -24.5"

// The rules use whole numbers throughout. That makes a tie exact, lets a bout come out the same in
// every browser, and lets the prover reason about forces.

// Shares and directions are counted in thousandths, so this stands for 1.
pub const whole = 1000

pub type Share = Int where 0 <= it <= whole

// The value that lies `share` of the way from `low` to `high`.
pub fn blend(low: Int, high: Int, share: Int) -> Int { low + (high - low) * share / whole }

// Moves `value` toward `goal`, by no more than `step`.
pub fn approach(value: Int, goal: Int, step: Size) -> Int { goal.clamp(value - step, value + step) }

// A place, a speed or a force on the floor. x runs to the right, and y toward the viewer.
pub data Vector { x: Int = 0, y: Int = 0 }

pub fn Vector.plus(self, other: Vector) -> Vector { Vector { x: @x + other.x, y: @y + other.y } }
pub fn Vector.minus(self, other: Vector) -> Vector { Vector { x: @x - other.x, y: @y - other.y } }
pub fn Vector.times(self, factor: Int) -> Vector { Vector { x: @x * factor, y: @y * factor } }
pub fn Vector.reversed(self) -> Vector { @times(-1) }
pub fn Vector.dot(self, other: Vector) -> Int { @x * other.x + @y * other.y }
pub fn Vector.length(self) -> Int { @dot(self).isqrt() }
pub fn Vector.is_within(self, limit: Int) -> Bool { @x * @x + @y * @y <= limit * limit }

// A quarter turn, which takes the way that a man faces to the side of his right hand.
pub fn Vector.turned_right(self) -> Vector { Vector { x: -@y, y: @x } }

pub fn Vector.scaled(self, times: Int, over: Int = whole) -> Vector {
  Vector { x: @x * times / over, y: @y * times / over }
}

// The same direction with a length of `whole`. A vector of zero has none, and stays zero.
pub fn Vector.direction(self) -> Vector {
  length = @length()
  if length == 0 { self } else { @scaled(whole, over: length) }
}

// How much of this vector points along `direction`.
pub fn Vector.along(self, direction: Vector) -> Int { @dot(direction) / whole }

// Whether this goes further than `limit` in the direction of `way`. Unlike `along`, it never rounds
// away a vector's own length.
pub fn Vector.reaches_past(self, limit: Int, way: Vector) -> Bool {
  claim if self == way and limit >= 0 { result or @is_within(limit) }

  @dot(way) > limit * way.length()
}

pub fn Vector.limited_to(self, limit: Int) -> Vector {
  require limit >= 0
  claim result.is_within(limit)
  claim if @is_within(limit) { result == self }

  if @is_within(limit) { return self }

  // The length is rounded up, so that rounding never leaves the result too long.
  length = @length() + 1
  proof scaled_fits(@x, @y, limit, length)
  @scaled(limit, over: length)
}

// Division rounds toward zero, so scaling a vector down to a limit never overshoots it.
proof fn scaled_fits(x: Int, y: Int, limit: Int, length: Int) {
  require limit >= 0, length > 0, x * x + y * y <= length * length

  spec a = x * limit / length
  spec b = y * limit / length
  claim a * a + b * b <= limit * limit

  quotient_squared(x * limit, length)
  quotient_squared(y * limit, length)
}

proof fn quotient_squared(n: Int, divisor: Int) {
  require divisor > 0
  claim (n / divisor * divisor) * (n / divisor * divisor) <= n * n
}

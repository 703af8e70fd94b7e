// A wrestler's feet, which shuffle one at a time toward where he needs them.
import ./ring { cm }
import ./vector { Vector }

const ticks_in_a_step = 17

// A foot that's this close to where it's needed stays planted.
const slack = 7 * cm

pub type Hand = left | right

// A falling man has been swept off both of his feet.
pub type Footing = planted | stepping(foot: Hand, ticks_left: Int) | swept

pub data Feet { left: Vector, right: Vector, footing: Footing = :planted }

// Both feet planted, `spread` to each side of `middle`.
pub fn Feet.around(middle: Vector, facing: Vector, spread: Int) -> Feet {
  to_right = facing.turned_right().scaled(spread)
  Feet { left: middle.minus(to_right), right: middle.plus(to_right) }
}

pub fn Feet.middle(self) -> Vector { @left.plus(@right).scaled(1, over: 2) }

pub fn Feet.place(self, foot: Hand) -> Vector {
  if foot == :left { @left } else { @right }
}

pub fn Feet.is_planted(self, foot: Hand) -> Bool {
  claim result == (@footing == :planted or @footing is :stepping(lifted, _) and lifted != foot)

  match @footing {
    :planted => true
    :stepping(lifted, _) => lifted != foot
    :swept => false
  }
}

pub fn Feet.planted_count(self) -> Int { Int(@is_planted(:left)) + Int(@is_planted(:right)) }

// A foot may pass over the edge in the air. It's out once it comes down there.
pub fn Feet.is_out(self, foot: Hand) -> Bool { @is_planted(foot) and not ring.holds(@place(foot)) }

pub fn Feet.are_out(self) -> Bool { @is_out(:left) or @is_out(:right) }

pub fn Feet.are_braced(self) -> Bool {
  @is_planted(:left) and ring.is_on_straw(@left) or @is_planted(:right) and ring.is_on_straw(@right)
}

// A lifted foot comes down within 17 ticks, and does so before the other goes up.
pub spec fn comes_down_in_time(before: Footing, after: Footing) -> Bool {
  match (before, after) {
    (:stepping(foot, ticks), :stepping(same, fewer)) => same == foot and 0 < fewer < ticks
    (_, :stepping(_, ticks)) => ticks <= 17
    else => true
  }
}

// One tick of shuffling toward `goal`, in which a lifted foot moves by up to `stride`.
pub fn Feet.shuffle(edit self, goal: Feet, stride: Size) {
  // A foot never moves while it's planted.
  claim every foot: Hand {
    if old @is_planted(foot) { @place(foot) == old @place(foot) }
  }

  claim (@footing == :swept) == (old @footing == :swept)

  // A lifted foot moves by no more than a stride.
  claim every foot: Hand {
    spec (x, y) = (@place(foot).x - old @place(foot).x, @place(foot).y - old @place(foot).y)
    x * x + y * y <= stride * stride
  }

  claim comes_down_in_time(old @footing, @footing)

  (left_gap, right_gap) = (goal.left.minus(@left), goal.right.minus(@right))
  match @footing {
    :planted => if not (left_gap.is_within(slack) and right_gap.is_within(slack)) {
      is_left_further = left_gap.length() >= right_gap.length()
      @footing = :stepping(if is_left_further { :left } else { :right }, ticks_in_a_step)
    }
    :stepping(foot, ticks_left) => {
      match foot {
        :left => @left = @left.plus(left_gap.limited_to(stride))
        :right => @right = @right.plus(right_gap.limited_to(stride))
      }

      @footing = if ticks_left > 1 { :stepping(foot, ticks_left - 1) } else { :planted }
    }
    :swept => {}
  }
}

// The same places, except that neither foot goes further than the straw.
pub fn Feet.kept_in_ring(self) -> Feet {
  furthest = ring.radius - 4 * cm
  Feet { ..self, left: @left.limited_to(furthest), right: @right.limited_to(furthest) }
}

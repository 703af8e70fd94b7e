// How the ticks of a bout are laid out on the page's clock.
import ./rules/clock

const tick_ms = F64(clock.tick_ms)

// A hidden or busy tab gets no frames, and a long gap counts as a short one.
const longest_gap_ms = 100.0

pub fn seconds_at(tick: Int) -> Text { (F64(tick) * tick_ms / 1000.0).to_fixed(2) }

// Hands out whole ticks as frames go by, whatever the screen's rate.
pub type Metronome { last_frame: F64, spare_ms: F64 = 0.0 }

pub fn Metronome.new(now: F64) -> Metronome { Metronome { last_frame: now } }

pub fn Metronome.ticks_until(edit self, now: F64, speed: F64 = 1.0) -> Int {
  @spare_ms += min(now - @last_frame, longest_gap_ms) * speed
  @last_frame = now
  ticks = (@spare_ms / tick_ms).floor()
  @spare_ms -= ticks * tick_ms
  ticks.to_int() else panic("a frame's time is finite")
}

test "a bout runs at one speed on any screen" {
  frame_ms = each(4, 10, 25, 100)
  var metronome = Metronome(0.0), ticks = 0
  for now in frame_ms..=1200 by frame_ms { ticks += metronome.ticks_until(F64(now)) }
  expect ticks == 100
}

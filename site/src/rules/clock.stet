// The page's clock, by which every time that a player is told is counted.

// A tick is 8 ms of movement. Showing it for 12 gives a person time to read a lean and answer it.
pub const tick_ms = 12

// As many whole ticks as fit in this time.
pub fn ticks_in(time: Duration) -> Int { time.ms() / tick_ms }

expect [480ms, 1s, 1.5s, 2s].map(ticks_in) == [40, 83, 125, 166]

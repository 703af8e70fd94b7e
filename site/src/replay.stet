// The slow-motion replay of the bout that has just ended.
import ./pace { Metronome }
import ./ringside

const lead_in_ticks = 45
const hold_time = 1400ms

pub var playhead = 0
var is_playing = false
var showings = 0

pub live last_tick = (ringside.contest?.film.frames.size else 1) - 1

// If he never lost his balance, the tick that matters is the one on which he was beaten.
pub live moment: Int = ringside.contest?.finish?.moment() else @last_tick

pub fn start() {
  @playhead = max(@moment - lead_in_ticks, 0)
  @is_playing = true
  @showings += 1
}

pub fn seek(tick: Int) {
  @is_playing = false
  @playhead = tick.clamp(0, @last_tick)
}

task roll {
  run while @is_playing and ringside.phase == :reviewing
  restart on @showings

  await play_to(@moment, speed: 0.4)
  await sleep(hold_time)
  await play_to(min(@moment + lead_in_ticks, @last_tick), speed: 0.4)
  await play_to(@last_tick, speed: 0.75)
  @is_playing = false
}

fn play_to(tick: Int, speed: F64 = 1.0) {
  var metronome = Metronome(await Window.next_frame())
  while @playhead < tick {
    now = await Window.next_frame()
    @playhead = min(@playhead + metronome.ticks_until(now, speed: speed), tick)
  }
}

// The bout that's on the clay, from the crouch to the verdict.
import ./controls
import ./pace { Metronome }
import ./replay
import ./rules/bout { Bout }
import ./rules/film { Film }
import ./rules/finish { Finish }
import ./rules/rival { Rival }
import ./rules/roster { Rikishi, build_of, player }

const crouch_time = 1600ms
const verdict_time = 1500ms

pub type Phase = waiting | crouching | fighting | paused | decided | reviewing

pub var phase = Phase.waiting
pub const opponent = Rikishi.mochiyama
pub var film = Film(build_of(player), build_of(opponent))
var rival = Rival(roster.style_of(opponent).habit)

pub var finish: Finish? = none

pub live shown: Bout = if @phase == :reviewing {
  @film.frames[replay.playhead]
} else {
  @film.now()
}

pub live is_under_way = @phase is :crouching | :fighting

pub fn begin() {
  if @phase is not (:waiting | :reviewing) { return }
  @finish = none
  @film = Film(build_of(player), build_of(opponent))
  @rival = Rival(roster.style_of(opponent).habit)
  @phase = :crouching
}

pub fn pause() {
  if @is_under_way { @phase = :paused }
}

// The player gets the same moment to find his place as he does at the start.
pub fn resume() {
  if @phase == :paused { @phase = :crouching }
}

task pause_on_blur {
  loop {
    await Window.wait_for(["blur"])
    pause()
  }
}

task crouch {
  run while @phase == :crouching

  await sleep(crouch_time)
  @phase = :fighting
}

task fight {
  run while @phase == :fighting

  var metronome = Metronome(await Window.next_frame())
  while @film.verdict() is none {
    now = await Window.next_frame()
    for _ in 0..metronome.ticks_until(now) { play_tick() }
  }

  @finish = Finish.of(@film)
  @phase = :decided
}

// The last tick stays on the screen for a moment, so that the player can see who went first.
task announce {
  run while @phase == :decided

  await sleep(verdict_time)
  replay.start()
  @phase = :reviewing
}

fn play_tick() {
  answer = @rival.decide(@film, :west)
  @film.advance(controls.intent_at(@film.now().east.position), answer)
}

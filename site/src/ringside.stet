// The bout that's on the clay, from the crouch to the replay.
import ./card { Card }
import ./contest { Contest }
import ./controls
import ./pace { Metronome }
import ./replay
import ./rules/drills { Drill }
import ./rules/wrestler { Intent }
import ./season

const crouch_time = 1600ms
const verdict_time = 1500ms

pub type Phase = waiting | crouching | fighting | paused | decided | reviewing

pub var phase = Phase.waiting
var begun: Contest? = none

// The player has thrust since the latest tick, and the next one starts it.
var is_thrust_due = false

// While a drill is chosen, the tournament waits.
pub var drill: Drill? = none

live upcoming: Contest? = match @drill {
  some(drill) => Contest(Card.for_drill(drill))
  none => Card.next_in(season.current).map(card => Contest(card))
}

// The bout that has begun, or else the next one. It's none once there's nothing left to fight.
pub live contest: Contest? = if @begun is none { @upcoming } else { @begun }
pub live is_under_way = @phase is :crouching | :fighting
pub live is_at_stake = @drill is none and (@is_under_way or @phase == :paused)

pub live can_thrust =
  @phase == :fighting and @begun is some(bout) and bout.film.now().east.can_thrust()

pub fn begin() {
  if @phase != :waiting or @upcoming is none { return }
  @begun = @upcoming
  @phase = :crouching
}

// Clears the ring for a drill, or with none for the tournament.
pub fn clear_for(next: Drill?) {
  @drill = next
  @begun = none
  @is_thrust_due = false
  @phase = :waiting
}

// A drill is repeated until it's won, and the last one leads to the tournament.
pub fn move_on() {
  has_won = @begun is some(bout) and bout.film.verdict() is some(:won(:east))
  clear_for(if has_won and @drill is some(drill) { drill.following() } else { @drill })
}

pub fn thrust() {
  if @can_thrust { @is_thrust_due = true }
}

pub fn pause() {
  if @is_under_way { @phase = :paused }
}

// The player gets the same moment to find his place as he does at the start.
pub fn resume() {
  if @phase == :paused { @phase = :crouching }
}

task pause_on_blur {
  loop {
    await Window.wait_for(["blur"])
    pause()
  }
}

// The Sink button goes away when a bout stops, and so never hears that it was let go.
task release_sink {
  run while not @is_under_way

  controls.set_button(false)
}

// So does the ring, when the tournament is over.
task release_mouse {
  run while @contest is none

  controls.release_mouse()
}

task crouch {
  run while @phase == :crouching

  await sleep(crouch_time)
  @phase = :fighting
}

task fight {
  run while @phase == :fighting

  var metronome = Metronome(await Window.next_frame())
  loop {
    now = await Window.next_frame()
    play(metronome.ticks_until(now))
  }
}

fn play(ticks: Int) {
  if edit @begun is some(bout) {
    for _ in 0..ticks {
      held = controls.intent_at(bout.film.now().east.position)
      bout.advance(Intent { ..held, asks_to_thrust: @is_thrust_due })
      @is_thrust_due = false
    }
  }

  if @begun is some(bout) and bout.finish is not none and @phase == :fighting {
    if bout.card.occasion is :tournament(basho) { season.record(bout.film, basho) }
    @phase = :decided
  }
}

// The last tick stays on the screen for a moment, so that the player can see who went first.
task announce {
  run while @phase == :decided

  await sleep(verdict_time)
  replay.start()
  @phase = :reviewing
}

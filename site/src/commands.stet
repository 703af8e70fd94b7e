// What the bar's buttons and the keyboard shortcuts do.
import widgets/dialog
import widgets/shortcuts { Command }
import ./replay
import ./ringside
import ./season
import ./sound

pub type Action = thrust | pause | replay | mute | help

pub const all: List<Command<Action>> = [
  Command { id: :thrust, label: "Thrust", keys: "f" },
  Command { id: :pause, label: "Pause or resume", keys: "p" },
  Command { id: :replay, label: "Watch the replay again", keys: "r" },
  Command { id: :mute, label: "Turn the sound off or on", keys: "m" },
  Command { id: :help, label: "How to play", keys: "?" },
]

pub var shows_help = false
pub var shows_career = false
var listener = shortcuts.Listener()

pub fn press(event: KeyEvent) {
  if event.repeat { return }

  // Shift may be down for going all in.
  if @listener.press(KeyEvent { ..event, shift: false }, all) is some(action) { perform(action) }
}

pub fn perform(action: Action) {
  match action {
    :thrust => ringside.thrust()
    :pause => if ringside.phase == :paused { ringside.resume() } else { ringside.pause() }
    :replay => if ringside.phase == :reviewing { replay.start() }
    :mute => sound.toggle()
    :help => {
      ringside.pause()
      @shows_help = true
    }
  }
}

pub fn close_help() { @shows_help = false }

pub fn open_career() {
  ringside.pause()
  @shows_career = true
}

pub fn close_career() { @shows_career = false }

pub action offer_new_career() {
  skip if running

  ringside.pause()
  is_sure = await dialog.confirm(
    "Start a new career?",
    detail: "Your rank, your record and all that your rivals have seen of you will be erased.",
    accept: "Start over",
    is_destructive: true,
  )

  if is_sure {
    season.start_over()
    ringside.clear_for(none)
  }
}

// The sounds of the hall, which are all made from falling tones.
import browser
import storage
import ./ringside

live muted = storage.slot("muted", false)
pub live is_muted = @muted.value

// A browser allows sound only after a click or a key press, so this is made for the first one.
var audio: AudioContext? = none

live are_touching = ringside.contest is some(contest) and contest.film.now().is_in_contact()

pub fn toggle() { @muted.set(not @is_muted) }

task mark_phases {
  restart on ringside.phase

  match ringside.phase {
    :crouching => for delay in [0.0, 0.5] { clack(delay) }
    :fighting => drum(0.0, pitch: 150.0)
    :decided => sound_verdict()
    else => {}
  }
}

task mark_collisions {
  run while @are_touching and ringside.phase == :fighting

  tone(0.0, from: 110.0, to: 40.0, seconds: 0.22, loudness: 0.6)
  tone(0.0, from: 900.0, to: 200.0, seconds: 0.04, loudness: 0.2)
}

// The drum climbs for a win, and sinks for anything else.
fn sound_verdict() {
  has_won = ringside.contest is some(contest) and contest.film.verdict() is some(:won(:east))
  for beat in 0..4 {
    drum(F64(beat) * 0.15, pitch: 170.0 + F64(beat) * (if has_won { 45.0 } else { -25.0 }))
  }
}

// The wooden clappers that call the wrestlers up.
fn clack(delay: F64) {
  tone(delay, from: 2100.0, to: 1900.0, seconds: 0.09, loudness: 0.14)
  tone(delay, from: 1350.0, to: 1250.0, seconds: 0.06, loudness: 0.14)
}

fn drum(delay: F64, pitch: F64 = 150.0) {
  tone(delay, from: pitch, to: pitch / 2.0, seconds: 0.4, loudness: 0.4)
}

fn tone(delay: F64, from: F64, to: F64, seconds: F64, loudness: F64) {
  if @is_muted { return }
  if @audio is none and window.supports("AudioContext") { @audio = AudioContext() }
  context = @audio else return
  start = context.current_time + delay

  oscillator = OscillatorNode(context, type: :triangle)
  oscillator.frequency.set_value_at_time(from, start)
  oscillator.frequency.exponential_ramp_to_value_at_time(to, start + seconds)
  volume = GainNode(context)
  volume.gain.set_value_at_time(loudness, start)
  volume.gain.exponential_ramp_to_value_at_time(0.001, start + seconds)
  oscillator.connect(volume)
  volume.connect(context.destination)
  oscillator.start(start)
  oscillator.stop(start + seconds)
}

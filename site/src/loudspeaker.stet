// Plays what the listener hears.
import browser
import ./rules/course { meter }
import ./rules/judge { Arrival }

pub var is_on = false

// A browser allows sound only after a click, so this is made when sound is first turned on.
var audio: AudioContext? = none

// A tone that falls in pitch as it dies away.
type Note { from_hertz: F64, to_hertz: F64, seconds: F64, volume: F64 }

pub fn toggle() {
  if @audio is none and window.supports("AudioContext") { @audio = AudioContext() }
  @is_on = not @is_on and @audio is not none
}

// Even within a ping the high notes run ahead, so a distant one is drawn out into a "pew".
fn note_for(arrival: Arrival) -> Note {
  kilometers = F64(arrival.distance()) / F64(1000 * meter)
  volume = 0.3 / (1.0 + 2.0 * kilometers)
  match arrival.runner {
    :ping => Note {
      from_hertz: 3200.0,
      to_hertz: 500.0,
      seconds: 0.2 + 0.6 * kilometers,
      volume: volume / 2.0,
    }
    :boom => Note { from_hertz: 150.0, to_hertz: 50.0, seconds: 0.9 + kilometers, volume }
  }
}

pub fn play(arrival: Arrival) {
  if not @is_on { return }
  context = @audio else return
  note = note_for(arrival)
  start = context.current_time
  end = start + note.seconds

  // A triangle wave's overtones let a small speaker carry the boom.
  tone = OscillatorNode(context, type: :triangle)
  tone.frequency.set_value_at_time(note.from_hertz, start)
  tone.frequency.exponential_ramp_to_value_at_time(note.to_hertz, end)

  fader = GainNode(context)
  fader.gain.set_value_at_time(0.001, start)
  fader.gain.exponential_ramp_to_value_at_time(note.volume, start + 0.01)
  fader.gain.exponential_ramp_to_value_at_time(0.001, end)

  tone.connect(fader)
  fader.connect(context.destination)
  tone.start(start)
  tone.stop(end)
}

test "a ping ends higher than a boom begins" (arrival: Arrival) {
  ping = note_for(Arrival { ..arrival, runner: :ping })
  boom = note_for(Arrival { ..arrival, runner: :boom })
  expect ping.from_hertz > ping.to_hertz > boom.from_hertz > boom.to_hertz
}

// The noise of each choice, and then two notes for whether she was right.
import browser
import ./rules/trials { Trial }

// A browser allows sound only after a click or a key press, so this is made for the first note.
var audio: AudioContext? = none

pub fn play_trial(trial: Trial) {
  // The rat takes this long to run across the box.
  arrival = 0.35
  match trial.choice {
    :bell => for pitch in [1318.0, 3163.0] { note(pitch, arrival, 1.2) }
    :lever => for pitch in [110.0, 163.0] { note(pitch, arrival, 0.15) }
    :nap => note(147.0, arrival, 0.9)
    :visit => for i, pitch in [2093.0, 2637.0] { note(pitch, arrival + F64(i) * 0.09, 0.08) }
  }

  tune = if trial.is_hit() { [523.0, 784.0] } else { [330.0, 262.0] }
  for i, pitch in tune { note(pitch, arrival + 0.35 + F64(i) * 0.13, 0.4) }
}

fn note(hertz: F64, delay_seconds: F64, seconds: F64) {
  if @audio is none and window.supports("AudioContext") { @audio = AudioContext() }
  context = @audio else return
  start = context.current_time + delay_seconds
  tone = OscillatorNode(context, frequency: hertz, type: :triangle)
  volume = GainNode(context)
  volume.gain.set_value_at_time(0.07, start)
  volume.gain.exponential_ramp_to_value_at_time(0.001, start + seconds)
  tone.connect(volume)
  volume.connect(context.destination)
  tone.start(start)
  tone.stop(start + seconds)
}

// The sound of a begging pup.
import browser

// This is a port so that a test can tell which age was played.
pub port Speaker {
  play_call(sounds_weeks: Int)
}

pub data BrowserSpeaker {}

pub BrowserSpeaker is Speaker {
  fn play_call(self, sounds_weeks: Int) { peep_at_age(sounds_weeks) }
}

// A browser allows sound only after a click or a key press, so this is made for the first call.
var audio: AudioContext? = none

// A young pup peeps high and fast. Its call gets deeper and slower as it grows.
fn peep_at_age(sounds_weeks: Int) {
  if @audio is none and window.supports("AudioContext") { @audio = AudioContext() }
  context = @audio else return
  pitch = 1750.0 - 85.0 * F64(sounds_weeks)
  length = 0.11 + 0.012 * F64(sounds_weeks)
  for i in 0..5 {
    peep(context, context.current_time + F64(i) * length * 1.4, length, pitch)
  }
}

fn peep(context: AudioContext, start: F64, length: F64, pitch: F64) {
  tone = OscillatorNode(context, frequency: pitch, type: :triangle)
  tone.frequency.set_value_at_time(pitch * 0.8, start)
  tone.frequency.linear_ramp_to_value_at_time(pitch * 1.1, start + length * 0.3)
  tone.frequency.linear_ramp_to_value_at_time(pitch * 0.7, start + length)
  volume = GainNode(context)
  volume.gain.set_value_at_time(0.0, start)
  volume.gain.linear_ramp_to_value_at_time(0.15, start + length * 0.2)
  volume.gain.linear_ramp_to_value_at_time(0.0, start + length)
  tone.connect(volume)
  volume.connect(context.destination)
  tone.start(start)
  tone.stop(start + length)
}

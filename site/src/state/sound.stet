// The clatter, which is made on the spot from a few fading tones.
import browser

pub var is_on = true
var audio: AudioContext? = none

pub fn toggle() { @is_on = not @is_on }

// A browser allows sound only if it's set up during a click or a key press.
pub fn prepare() {
  if @audio is none and window.supports("AudioContext") { @audio = AudioContext() }
}

// `speed` is in meters a second.
pub fn knock(speed: F64, has_cans: Bool) {
  loudness = min(speed / 9.0, 1.0)
  pitch = 0.9 + F64(Random.below(20)) / 100.0
  for hertz in [118.0, 327.0, 640.0] { tone(hertz * pitch, 0.2 * loudness, 24.0 / hertz) }
  if not has_cans { return }
  for hertz in [1180.0, 1735.0] { tone(hertz * pitch, 0.04 * loudness, 0.3) }
}

fn tone(hertz: F64, loudness: F64, seconds: F64) {
  context = @audio else return
  if not @is_on { return }
  now = context.current_time
  wave = OscillatorNode(context, frequency: hertz, type: :triangle)
  volume = GainNode(context)
  volume.gain.set_value_at_time(loudness, now)
  volume.gain.exponential_ramp_to_value_at_time(0.0001, now + seconds)
  wave.connect(volume)
  volume.connect(context.destination)
  wave.start(now)
  wave.stop(now + seconds)
}

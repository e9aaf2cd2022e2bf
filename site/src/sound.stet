// Each part of the log is a bar of a marimba, so every gait plays its own tune.
import browser
import storage
import ./knocks { Knock }

live muted = storage.slot("muted", false)
pub live is_muted = @muted.value

var audio: AudioContext? = none

// A pentatonic scale, in which any notes sound well together. It has one for each voice.
const scale = [196.0, 220.0, 293.66, 392.0, 329.63, 440.0, 587.33]

pub fn toggle() { @muted.set(not @is_muted) }

// A browser allows sound only after a key press or a tap, so this is called for each.
pub action unlock() {
  restart if running

  if @is_muted { return }
  if @audio is none and window.supports("AudioContext") { @audio = AudioContext() }
  if @audio is some(context) and context.state == :suspended { await context.resume() }
}

pub fn knock(knock: Knock) {
  pitch = scale[knock.voice]
  match knock.surface {
    :sand => strike(pitch, 0.35)
    :rock => strike(2.0 * pitch, 0.14)
    :water => strike(1.5 * pitch, 0.2, bend: 2.2)
  }
}

// A rising run, which is a note longer for each part that's awake.
pub fn chime(parts: Int) {
  for n in 0..=parts { strike(2.0 * scale.sorted()[n], 1.4, delay: 0.11 * F64(n)) }
}

fn strike(pitch: F64, seconds: F64, delay: F64 = 0.0, bend: F64 = 1.0) {
  context = @audio else return
  if @is_muted { return }

  start = context.current_time + delay
  tone = OscillatorNode(context, type: :sine)
  tone.frequency.set_value_at_time(pitch, start)
  tone.frequency.exponential_ramp_to_value_at_time(pitch * bend, start + seconds)
  volume = GainNode(context)
  volume.gain.set_value_at_time(0.0, start)
  volume.gain.linear_ramp_to_value_at_time(0.12, start + 0.005)
  volume.gain.exponential_ramp_to_value_at_time(0.001, start + seconds)
  tone.connect(volume)
  volume.connect(context.destination)
  tone.start(start)
  tone.stop(start + seconds)
}

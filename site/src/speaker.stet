// The browser's audio, behind a port so that tests can listen.
import browser

// `bend` is what the pitch has been multiplied by when the note ends.
pub data Note { pitch: F64, seconds: F64, delay: F64 = 0.0, bend: F64 = 1.0 }

pub port Speaker {
  // Waits until the browser allows sound. It decides that by whether a key or a tap led here.
  start() within forever -> ok | failed
  is_running() -> Bool
  play(note: Note)
}

pub data WebAudio {}

var audio: AudioContext? = none

pub WebAudio is Speaker {
  fn start(self) -> Speaker.start {
    if speaker.audio is none and window.supports("AudioContext") { speaker.audio = AudioContext() }
    if speaker.audio is some(context) and context.state == :suspended {
      await context.resume() catch _ { return :failed }
    }

    :ok
  }

  fn is_running(self) -> Bool { speaker.audio is some(context) and context.state == :running }

  fn play(self, note: Note) {
    context = speaker.audio else return
    start = context.current_time + note.delay
    end = start + note.seconds
    tone = OscillatorNode(context, type: :sine)
    tone.frequency.set_value_at_time(note.pitch, start)
    tone.frequency.exponential_ramp_to_value_at_time(note.pitch * note.bend, end)
    volume = GainNode(context)
    volume.gain.set_value_at_time(0.0, start)
    volume.gain.linear_ramp_to_value_at_time(0.12, start + 0.005)
    volume.gain.exponential_ramp_to_value_at_time(0.001, end)
    tone.connect(volume)
    volume.connect(context.destination)
    tone.start(start)
    tone.stop(end)
  }
}

// Each part of the log is a bar of a marimba, so every gait plays its own tune.
import storage
import ./knocks { Knock }
import ./speaker { Note, Speaker }

live muted = storage.slot("muted", false)
pub live is_muted = @muted.value

// A pentatonic scale, in which any notes sound well together. It has one for each voice.
const scale = [196.0, 220.0, 293.66, 392.0, 329.63, 440.0, 587.33]

pub fn toggle() {
  @muted.set(not @is_muted)
  unlock()
}

// A browser allows sound only after a key press or a tap, so this is called for each.
pub action unlock() {
  restart if running

  if not @is_muted { _ = await Speaker.start() }
}

pub fn knock(knock: Knock) {
  pitch = scale[knock.voice]
  match knock.surface {
    :sand => strike(Note { pitch, seconds: 0.35 })
    :rock => strike(Note { pitch: 2.0 * pitch, seconds: 0.14 })
    :water => strike(Note { pitch: 1.5 * pitch, seconds: 0.2, bend: 2.2 })
  }
}

// A rising run, which is a note longer for each part that's awake.
pub action chime(parts: Int) {
  restart if running

  // If this is the visit's first press, the speaker is still starting.
  if @is_muted or await Speaker.start() is not :ok { return }
  for n in 0..=parts {
    strike(Note { pitch: 2.0 * scale.sorted()[n], seconds: 1.4, delay: 0.11 * F64(n) })
  }
}

pub fn strike(note: Note) {
  // A speaker that isn't running would keep its notes, and later play them all at once.
  claim before Speaker.play(_) { last Speaker.is_running returned true }

  if not @is_muted and Speaker.is_running() { Speaker.play(note) }
}

// The two keys, and the two buttons that stand in for them on a touch screen.
import ./creature { Push }

// `source` tells apart the keys and fingers that are down at once.
data Hold { source: Text, push: Push }

var holds: List<Hold> = []

// If both ways are held, the later one wins.
pub live push: Push = @holds.last()?.push else :neither

// With Ctrl, Alt or Meta, a key is left to the browser.
pub fn push_for(event: KeyEvent) -> Push {
  if event.ctrl or event.alt or event.meta { :neither } else { push_for_code(event.code) }
}

table push_for_code(code: Str) -> Push {
  "ArrowLeft" or "KeyA"  => :left
  "ArrowRight" or "KeyD" => :right
  else                   => :neither
}

pub fn hold(source: Str, way: Push) {
  release(source)
  @holds.push(Hold { source, push: way })
}

pub fn release(source: Str) { @holds.retain(hold => hold.source != source) }

// The buttons go away at a checkpoint, and then can't report that a finger has lifted.
pub fn release_all() { @holds = [] }

// A key that's let go in another window is never reported.
task release_on_blur {
  loop {
    await Window.wait_for(["blur"])
    release_all()
  }
}

// Driftwood Learns to Walk. This file lays out the page and hears the keyboard.
import ./controls
import ./views/paddles { Paddle }
import ./views/scene { Scene }

view Page() {
  <main
    class="light"
    tabindex="-1"
    on.keydown={press(event)}
    on.keyup={controls.release(event.code)}
  >
    <Scene/>
    <Paddle push={:left}/>
    <Paddle push={:right}/>
  </main>
}

fn press(event: KeyEvent) {
  push = controls.push_for(event.code)
  if push == :neither or event.ctrl or event.alt or event.meta { return }

  event.prevent_default()
  controls.hold(event.code, push)
}

// Driftwood Learns to Walk. This file lays out the page, runs its frames and hears the keyboard.
import notices { Notices }
import widgets/dialog
import widgets/tooltips
import ./choosing
import ./controls
import ./dialogs
import ./game
import ./sound
import ./speaker { Speaker, WebAudio }
import ./views/caption { Caption }
import ./views/choice { Choice }
import ./views/ending { Ending }
import ./views/paddles { Paddle }
import ./views/scene { Scene }
import ./views/sea_glass { Tally }
import ./views/shelf_dialog { ShelfDialog }
import ./views/toolbar { Toolbar }
import ./views/trail { Trail }

with Speaker = WebAudio {}

// Starting over forgets every checkpoint, so the player has to have said yes.
claim before game.start_over() { dialog.confirm returned true }

// Every note goes through the function that knows when one may be played.
claim never uses Speaker.play except [sound.strike]

view Page() {
  <main
    id={choosing.page_id}
    class="light hour-{game.journey.at}"
    class.dusk={game.journey.phase() == :ended}
    tabindex="-1"
    on.pointerdown={sound.unlock()}
    on.pointerup={sound.unlock()}
    on.keydown={press(event)}
    on.keyup={controls.release(event.code)}
  >
    <Scene/>
    <Trail/>
    <Tally/>
    <Toolbar/>
    <Caption/>
    <Notices status class="notice"/>
    match game.journey.phase() {
      :traveling => {
        <Paddle push={:left}/>
        <Paddle push={:right}/>
      }
      :choosing => <Choice key={game.journey.at}/>
      :ended => <Ending/>
    }
    if dialogs.is_shelf_open { <ShelfDialog/> }
    <dialog.ConfirmDialog/>
    <tooltips.Tooltips/>
  </main>
}

task animate {
  var last_frame = await Window.next_frame()
  loop {
    now = await Window.next_frame()

    // A hidden tab gets no frames, so a long gap counts as a short one.
    if not dialogs.is_shelf_open { game.advance(min(now - last_frame, 100.0) / 1000.0) }
    last_frame = now
  }
}

fn press(event: KeyEvent) {
  sound.unlock()
  push = controls.push_for(event)
  if push != :neither { event.prevent_default() }

  // A held key counts once. The one that carried the log into the sunlight is usually still down.
  if event.repeat { return }
  toolbar.press(event)
  if push != :neither { controls.hold(event.code, push) }
  choosing.press(event, push)
}

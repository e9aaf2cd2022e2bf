// A pressed button gets the focus, and with it Enter, and so does one whose dialog has closed.
// While a choice is open, only the keyboard may leave it there.
import browser
import page
import ../dialogs
import ../game

// The focus goes to the element that has this id. It draws nothing.
pub view FocusKeeper(id: Str) {
  task listen {
    window.on_pointerup(_ => take_back(id))

    // This comes after a tap has moved the focus, or a button has opened its dialog. A key's click
    // has no count.
    window.on_click(event => if event.detail > 0 { take_back(id) })
  }
}

action take_back(id: Text) {
  restart if running

  await until game.journey.phase() == :choosing and not dialogs.is_any_open
  await next_draw()
  if not page.exists(".offer:focus") { Window.focus(id) }
}

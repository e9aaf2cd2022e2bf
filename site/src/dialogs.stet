// The page's dialogs. Each lets go of the keys as it opens.
import widgets/dialog
import ./controls
import ./finds
import ./game

// Play waits while this is true.
pub var is_shelf_open = false

pub live is_any_open = @is_shelf_open or ask_to_start_over.running

pub fn open_shelf() {
  controls.release_all()
  finds.read_again()
  @is_shelf_open = true
}

pub fn close_shelf() { @is_shelf_open = false }

pub action ask_to_start_over() {
  skip if running

  controls.release_all()
  detail = "The log goes back to the sea, and every checkpoint is forgotten. Your shelf is kept."
  if await dialog.confirm("Start over?", detail: detail, accept: "Wash ashore again") {
    game.start_over()
  }
}

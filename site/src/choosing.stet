// What may move or wake an open choice: the keys, a tap and the mouse. Focusing a card always tries
// its part on, and pressing one wakes it.
import browser
import page { Rect }
import widgets/list_keys
import ./arrival
import ./body { Part }
import ./creature { Push }
import ./dialogs
import ./game

// The views give their elements these ids, so that this file can find them.
pub const page_id = "page"
pub fn card_id(part: Part) -> HtmlName { "offer-{part.name}" }
pub fn mark_id(part: Part) -> HtmlName { "mark-{part.name}" }

// The cards open where the paddles were.
pub live ignores_taps = arrival.is_recent

// Moving off a marked card by accident would have Enter throw away what was chosen before.
live ignores_moving_keys = arrival.is_here and game.marked_card is not none

// True from when the cards open until the mouse crosses the edge of one. Until then it only lies
// where a card has opened, and isn't pointing at it.
var is_mouse_resting = false
var last_mouse_move: browser.PointerEvent? = none

// Hears a new press anywhere on the page. `push` is the way that its key would move the log.
pub fn press(event: KeyEvent, push: Push) {
  eyed = game.eyed else return

  // A button that has the focus keeps Enter for itself, and a card is one.
  if event.key == "Enter" and event.target_is_self { return game.wake(eyed) }
  if push == :neither or @ignores_moving_keys { return }

  parts = cards()
  way: list_keys.Move = if push == :left { :previous } else { :next }
  next = list_keys.item_after(way, parts.find(eyed), parts.size, :wrap, _ => true) else return
  game.eye(parts[next])
}

pub fn point_at(part: Part, is_finger: Bool) {
  if is_finger or not @is_mouse_resting { game.eye(part) }
}

// A mouse that hasn't been seen since the page loaded may have lain anywhere during a crossing.
pub fn note_cards_opening() {
  @is_mouse_resting = arrival.is_here or @last_mouse_move is not none
}

task listen {
  // This hears each move before a card does, and also while the cards ignore taps.
  document.on_pointermove(event => follow_mouse(event), capture: true)
  window.on_pointerup(_ => take_focus_back())

  // This comes after a tap has moved the focus, or a button has opened its dialog. A key's click
  // has no count.
  window.on_click(event => if event.detail > 0 { take_focus_back() })
}

// A pressed button gets the focus, and with it Enter, and so does one whose dialog has closed.
// While a choice is open, only the keyboard may leave it there.
action take_focus_back() {
  restart if running

  await until game.journey.phase() == :choosing and not dialogs.is_any_open
  await next_draw()
  if not cards().any(part => page.exists("#{card_id(part)}:focus")) { Window.focus(page_id) }
}

fn follow_mouse(move: browser.PointerEvent) {
  if move.pointer_type == "touch" { return }
  if @is_mouse_resting and @last_mouse_move is some(last) and card_under(last) != card_under(move) {
    @is_mouse_resting = false
  }

  @last_mouse_move = move
}

// A mark sticks out above its card, and is part of it.
fn card_under(move: browser.PointerEvent) -> Part? {
  cards().first_where(part => is_over(move, card_id(part)) or is_over(move, mark_id(part)))
}

fn is_over(move: browser.PointerEvent, id: Str) -> Bool {
  box = page.rect("#{id}") else return false
  box.overlaps(Rect { x: move.client_x, y: move.client_y, width: 1.0, height: 1.0 })
}

fn cards() -> List<Part> { game.journey.body().choices() }

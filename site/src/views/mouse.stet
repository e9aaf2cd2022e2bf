// Tells a mouse that points at a card from one that only lies where a card has opened.
import browser
import page { Rect }
import ../arrival
import ../body { Part }
import ../game

var last_move: browser.PointerEvent? = none

// True from when the cards open until the mouse crosses the edge of one.
pub var is_resting = false

// A mouse that hasn't been seen since the page loaded may have lain anywhere during a crossing.
pub fn note_cards_opening() { @is_resting = arrival.is_here or @last_move is not none }

// This hears each move before a card does, and also while the cards are untouchable.
task listen {
  document.on_pointermove(event => follow(event), capture: true)
}

fn follow(move: browser.PointerEvent) {
  if move.pointer_type == "touch" { return }
  if @is_resting and @last_move is some(last) and card_under(last) != card_under(move) {
    @is_resting = false
  }

  @last_move = move
}

// A mark sticks out above its card, and is part of it.
fn card_under(move: browser.PointerEvent) -> Part? {
  game.journey.body().choices().first_where(part => {
    card = "#offer-{part.name}"
    [card, "{card} mark"].any(it => page.rect(it) is some(box) and is_in(move, box))
  })
}

fn is_in(move: browser.PointerEvent, box: Rect) -> Bool {
  box.overlaps(Rect { x: move.client_x, y: move.client_y, width: 1.0, height: 1.0 })
}

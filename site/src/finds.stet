// The saved shelf. It has a slot of its own, which only this file can reach, so it outlasts any
// journey.
import storage
import ./journey { Journey }
import ./shelf { News, Shelf, finish_of }

live slot = storage.slot("shelf", Shelf())

pub live all = @slot.value

// What the latest move added to the shelf.
pub var news: News? = none

// `change` starts from the newest save, so a tab that slept can't undo what another has added.
pub fn shelve(journey: Journey) {
  @news = none
  if finish_of(journey) is some((body, total)) {
    @news = @slot.change(it => it.record(body, total))
  } else if @slot.has_failed {
    @slot.change(_ => {})  // The storage was full, and may have room by now.
  }
}

// A frozen tab doesn't hear of saves.
pub fn catch_up() { @slot.read_again() }

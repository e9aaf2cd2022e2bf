// The saved shelf. It has a slot of its own, which only this file can reach, so it outlasts any
// journey.
import storage
import ./body { Body }
import ./journey { Journey }
import ./shelf { News, Shelf, entry_for }

live slot = storage.slot("shelf", Shelf())

pub live all = @slot.value

// What the latest move added to the shelf.
pub var news: News? = none

// Brings the shelf and its news up to date, once a journey has been loaded or has changed.
pub fn update(journey: Journey) {
  @news = none
  if entry_for(journey) is some((body, total)) {
    @news = shelve(body, total)
  } else {
    retry_failed_save()
  }
}

// `change` starts from the newest save, so a tab that slept can't undo what another has added.
fn shelve(body: Body, total: Int) -> News? { @slot.change(it => it.record(body, total)) }

// The storage was full, and may have room by now. Shelving also saves whatever is waiting.
fn retry_failed_save() {
  if @slot.has_failed {
    @slot.change(_ => {})
  }
}

// A frozen tab doesn't hear of saves.
pub fn read_again() { @slot.read_again() }

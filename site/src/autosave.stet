// Keeps the journey in the browser, and its total on the shelf. All tabs play the one journey, so
// that a tab that was left open can't save an older one over it.
import storage
import ./body { grown_size }
import ./finds
import ./game
import ./journey { Journey }
import ./saved { Saved }

live slot = storage.slot("journey", Saved {}, on.outside_change: follow_other_tab())

// Whatever the player does next, the total that they can see is already safe on the shelf.
tested claim if game.journey.has_reached(grown_size) {
  finds.all.best(game.journey.stages[grown_size].body()) is some(best)
    and best >= game.journey.total()
}

pub fn load() -> Journey { @slot.value.restore() }

// A save may have been finished before there was a shelf, or have a better total that was never
// shelved.
task shelve_what_was_loaded { finds.update(game.journey) }

pub fn save() {
  // A frozen tab doesn't hear of saves. If it missed one, this runs `follow_other_tab` at once, and
  // so that save replaces the move that was just made.
  @slot.read_again()

  // The shelf goes first, or a tab that follows this save could be the one to get the news.
  finds.update(game.journey)
  @slot.set(Saved.of(game.journey))
}

// The journey is saved already, but it may be an older version's, which didn't shelve it.
fn follow_other_tab() {
  newest = @slot.found else return
  game.jump_to(newest.restore())
  finds.update(game.journey)
}

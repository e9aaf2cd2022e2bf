// The state of the game, and the moves that change it.
import storage
import ./arrival
import ./body { Part, grown_size }
import ./camera
import ./controls
import ./finds
import ./journey { Journey }
import ./knocks { Knocks }
import ./play { Play }
import ./saved { Saved }
import ./sound

live slot = storage.slot("journey", Saved {}, on.outside_change: catch_up())

var play = Play(@slot.value.restore())
pub var knocks = Knocks()

// Views read the play through these, so that one that shows the journey isn't drawn every frame.
pub live journey = @play.journey
pub live attempt = @play.attempt
pub live procession = @play.procession
pub live eyed = @play.eyed
pub live marked_card = @journey.marked_card()
pub live ground = @journey.stretch().ground
pub live pose = @play.pose()

// Whatever the player does next, the total that they can see is already safe on the shelf.
tested claim if @journey.has_reached(grown_size) {
  finds.all.best(@journey.stages[grown_size].body()) is some(best) and best >= @journey.total()
}

task open {
  finds.shelve(@journey)  // It may have been finished before there was a shelf.
  camera.cut_to(@play)
}

pub fn advance(seconds: F64) {
  @play.advance(controls.push, seconds)
  if @journey.phase() == :traveling { follow_log() }
  camera.follow(@play, seconds)
}

fn follow_log() {
  for knock in @knocks.listen(@pose, @ground) { sound.knock(knock) }
  if not @play.arrive() { return }

  arrival.begin()
  controls.release_all()
  save()
  if @journey.phase() == :ended { sound.chime(@journey.body().size()) }
}

pub fn eye(part: Part) { @play.eye(part) }

pub fn wake(part: Part) {
  var next = copy @journey
  if not next.wake(part) { return }

  camera.pass_stretch(@ground.length)
  go_on_with(next)
  sound.chime(@journey.body().size())
}

// Puts the log at the start of the stretch that it's on.
pub fn retry() {
  if not @journey.has_arrived { place_log(@journey) }
}

pub fn return_to(checkpoint: Int) {
  var next = copy @journey
  if not next.return_to(checkpoint) { return }

  go_on_with(next)
  controls.release_all()
  camera.cut_to(@play)
}

pub fn start_over() {
  go_on_with(Journey())
  camera.cut_to(@play)
}

fn go_on_with(next: Journey) {
  place_log(next)
  save()
}

fn place_log(along: Journey) {
  @play = Play(along)
  @knocks = Knocks()
  arrival.leave_behind()
}

fn save() {
  // A frozen tab doesn't hear of saves. If it missed one, this runs `catch_up` at once, and so that
  // save replaces the move that was just made.
  @slot.read_again()

  // The shelf goes first, or a tab that follows this save could be the one to get the news.
  finds.shelve(@journey)
  @slot.set(Saved.of(@journey))
}

// All tabs play one journey, so that one that was left open can't save an older one over it.
fn catch_up() {
  newest = @slot.found else return
  place_log(newest.restore())
  finds.shelve(@journey)
  controls.release_all()
  camera.cut_to(@play)
}

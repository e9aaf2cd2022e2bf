// The state of the game, and the moves that change it. Each move that changes the journey saves it.
import ./arrival
import ./autosave
import ./body { Part }
import ./camera
import ./controls
import ./journey { Journey }
import ./knocks { Knocks }
import ./play { Play }
import ./sound

var play = Play(autosave.load())
pub var knocks = Knocks()

// Views read the play through these, so that one that shows the journey isn't drawn every frame.
pub live journey = @play.journey
pub live attempt = @play.attempt
pub live procession = @play.procession
pub live eyed = @play.eyed
pub live marked_card = @journey.marked_card()
pub live ground = @journey.stretch().ground
pub live pose = @play.pose()

task aim_camera { camera.cut_to(@play) }

pub fn advance(seconds: F64) {
  @play.advance(controls.push, seconds)
  if @journey.phase() == :traveling { follow_log() }
  camera.follow(@play, seconds)
}

fn follow_log() {
  for knock in @knocks.listen(@pose, @ground) { sound.knock(knock) }
  if not @play.arrive() { return }

  arrival.begin()
  controls.release_all()
  autosave.save()
  if @journey.phase() == :ended { sound.chime(@journey.body().size()) }
}

pub fn eye(part: Part) { @play.eye(part) }

pub fn wake(part: Part) {
  var next = copy @journey
  if not next.wake(part) { return }

  camera.pass_stretch(@ground.length)
  place_log(next)
  autosave.save()
  sound.chime(@journey.body().size())
}

// Puts the log at the start of the stretch that it's on.
pub fn retry() {
  if not @journey.has_arrived { place_log(@journey) }
}

pub fn return_to(checkpoint: Int) {
  var next = copy @journey
  if not next.return_to(checkpoint) { return }

  jump_to(next)
  autosave.save()
}

pub fn start_over() {
  jump_to(Journey())
  autosave.save()
}

// Takes the log to another part of the beach. The picture cuts to it, and a key that's held was
// meant for the old place.
pub fn jump_to(next: Journey) {
  place_log(next)
  controls.release_all()
  camera.cut_to(@play)
}

// By itself, this lets play run on: a held key still counts, and the picture glides after the log.
fn place_log(along: Journey) {
  @play = Play(along)
  @knocks = Knocks()
  arrival.leave_behind()
}

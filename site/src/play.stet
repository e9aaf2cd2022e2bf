// A journey, together with the creature and the ghosts that act it out. They're kept in one record
// so that they can't disagree.
import ./attempt { Attempt }
import ./body { Part }
import ./creature { Push }
import ./glass { first_places, offered_on }
import ./journey { Crossing, Journey }
import ./pose { Pose }
import ./procession { Procession }

pub type Play {
  pub readonly journey: Journey,
  pub readonly attempt: Attempt,
  pub readonly procession: Procession,
  pub readonly eyed: Part?,  // The part that the player is thinking of waking.
}
  // The creature has the journey's body. Only while choosing does it try on one more part.
  claim (@eyed is not none) == (@journey.phase() == :choosing)
  claim match @eyed {
    none => @attempt.creature.body == @journey.body()
    some(part) => @attempt.creature.body.grew_from(@journey.body(), part)
  }
  // On the way, each of the stretch's pieces is lying, falling or carried, and there are no others.
  claim if not @journey.has_arrived { @attempt.glass.pieces.size == offered_on(@journey.at) }
  // The ghosts are the journey's, and they only come at its end.
  claim if @journey.phase() == :ended {
    @procession.bodies() == @journey.ghosts()
  } else {
    @procession.bodies().is_empty()
  }

// Puts the log at the checkpoint that the journey has arrived at, or at the start of its stretch.
pub fn Play.new(take journey: Journey) -> Play {
  claim identical(result.journey, old journey)
  claim if not result.journey.has_arrived {
    body = result.journey.body()
    places = first_places(body, result.journey.stretch().ground)
    identical(result.attempt, Attempt(body, places: places))
  }

  // After going back, the earlier choice is the one that's eyed.
  claim if result.journey.phase() == :choosing
      and result.journey.choice_at(result.journey.at) is some(part) {
    result.eyed == part
  }

  claim if result.journey.last_time() is some(part) { result.eyed == part }

  attempt = if journey.has_arrived {
    Attempt(journey.body(), x: journey.stretch().ground.length)
  } else {
    Attempt(journey.body(), places: first_places(journey.body(), journey.stretch().ground))
  }

  staged(journey, attempt)
}

// Opens the choice or the ending, if that's where the journey is.
fn staged(take journey: Journey, take attempt: Attempt) -> Play {
  proved require attempt.creature.body == journey.body()
  proved require journey.has_arrived or attempt.glass.pieces.size == offered_on(journey.at)

  var eyed: Part? = none
  if journey.phase() == :choosing {
    part = journey.marked_card()?.part else journey.body().choices()[0]
    attempt.creature.reshape(journey.body().waking(part))
    eyed = part
  }

  procession = Procession(if journey.phase() == :ended { journey.ghosts() } else { [] })
  Play { journey, attempt, procession, eyed }
}

pub fn Play.advance(edit self, push: Push, seconds: F64) {
  claim identical(@journey, old @journey) and @eyed == old @eyed

  // The keys move the log just as they moved the scouts', over the ground that they tested.
  claim if not @journey.has_arrived {
    identical((old @attempt).advanced(@journey.stretch().ground, push, seconds), some(@attempt))
  }

  ground = @journey.stretch().ground
  match @journey.phase() {
    :traveling => @attempt.advance(ground, push, seconds)
    :choosing => @attempt.creature.hover(ground.length, seconds)
    :ended => {
      @attempt.settle(ground, seconds)
      @procession.advance(seconds)
    }
  }
}

// Returns false unless the log has just got to the end of its stretch.
pub fn Play.arrive(edit self) -> Bool {
  claim result
    == old (not @journey.has_arrived
      and @attempt.creature.position.x >= @journey.stretch().ground.length)
  claim if not result { identical(self, old self) }
  claim if result {
    crossing = old Crossing { glass: @attempt.glass.carried(), tumbles: @attempt.creature.tumbles }
    @journey.has_arrived
      and @journey.at == old @journey.at
      and @journey.stages[@journey.at].best is some(best)
      and best.is_best_of(crossing, old @journey.stages[@journey.at].best)
  }

  claim @journey.stages.size == old @journey.stages.size
  claim every n in 0..@journey.stages.size {
    n == @journey.at or identical(@journey.stages[n], (old @journey.stages)[n])
  }

  // A remembered part is tried on, and is still only a reminder.
  claim if result and @journey.last_time() is some(part) { @eyed == part }
  claim @journey.reminders == old @journey.reminders

  if @journey.has_arrived or not @attempt.has_crossed(@journey.stretch().ground) { return false }
  var journey = @journey
  journey.arrive(Crossing { glass: @attempt.glass.carried(), tumbles: @attempt.creature.tumbles })
  self = staged(journey, @attempt)
  true
}

// Shows the part on the log, without waking it.
pub fn Play.eye(edit self, part: Part) {
  claim identical(@journey, old @journey)
  claim if @journey.phase() == :choosing and @journey.body().can_wake(part) {
    @eyed == part
  } else {
    identical(self, old self)
  }

  if @journey.phase() != :choosing or not @journey.body().can_wake(part) { return }
  @eyed = part
  @attempt.creature.reshape(@journey.body().waking(part))
}

pub fn Play.pose(self) -> Pose {
  claim result.shows(@attempt.creature.body)

  // Whichever cards were looked at, the log never travels with a part that hasn't woken.
  claim if @journey.phase() != :choosing { result.shows(@journey.body()) }

  Pose { ..Pose.of(@attempt.creature, @journey.stretch().ground), position: @attempt.position() }
}

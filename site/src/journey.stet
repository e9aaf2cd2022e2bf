// The rules of the journey: arriving at a checkpoint, waking a part there, and going back to one.
import ./body { Body, Part, grown_size }
import ./glass { offered_on }
import ./routes { way_for }
import ./scout { can_be_crossed, passes_trial }
import ./stretch { Stretch }

part proofs/journey

// What the log carried as it arrived, and how often it tumbled on the way.
pub data Crossing { glass: Size = 0, tumbles: Size }

fn Crossing.beats(self, other: Crossing) -> Bool {
  if @glass == other.glass { @tumbles < other.tumbles } else { @glass > other.glass }
}

// Whether this is whichever of the two has the most glass, and then the fewest tumbles.
pub spec fn Crossing.is_best_of(self, latest: Crossing, earlier: Crossing?) -> Bool {
  other = earlier else latest
  (self == latest or self == other)
    and @glass == max(latest.glass, other.glass)
    and (latest.glass < @glass or @tumbles <= latest.tumbles)
    and (other.glass < @glass or @tumbles <= other.tumbles)
}

// One body's share of the journey. `woke` is the part that began it, which the bare log's doesn't
// have. `best` is none until its stretch has been crossed.
pub data Stage { stretch: Stretch, woke: Part? = none, best: Crossing? = none }

pub fn Stage.body(self) -> Body { @stretch.body }
pub fn Stage.glass(self) -> Int { @best?.glass else 0 }

spec fn Stage.follows(self, earlier: Stage) -> Bool {
  @woke is some(part) and @body().grew_from(earlier.body(), part)
}

spec fn Stage.is_on_its_way(self) -> Bool {
  way = if @woke is some(part) { way_for(part) } else { :dunes }
  identical(@stretch, Stretch.pick(@body(), way))
}

// Checkpoint n is at the end of stage n, and the other log is at the end of the last stage. After
// going back, `stages` still has the later ones, until a different choice replaces them. Their
// parts then become `reminders`, which has one for each checkpoint in turn from the first with no
// choice.
pub type Journey {
  pub readonly stages: List<Stage>,
  pub readonly at: Int = 0,
  pub readonly has_arrived: Bool = false,
  pub readonly reminders: List<Part> = [],
}
  claim 0 <= @at < @stages.size <= grown_size + 1
  claim every n in 0..@stages.size { @stages[n].body().size() == n }
  // Each body is the one before it, with just the part that was chosen in between.
  claim @stages[0].woke is none
  claim every n in 1..@stages.size { @stages[n].follows(@stages[n - 1]) }
  // The choices alone decide the terrain.
  claim every n in 0..@stages.size { @stages[n].is_on_its_way() }
  // No checkpoint is skipped. Only the last stage can be uncrossed, so all behind the log are
  // reached, and so is the one that it's standing at.
  claim every n in 0..@stages.size - 1 { @stages[n].best is not none }
  claim if @has_arrived { @stages[@at].best is not none }
  // There's no checkpoint before the first stretch, so there's no way back onto it.
  claim if @at == 0 and not @has_arrived { @stages[0].best is none }
  // No stretch earns more glass than it has.
  claim every n in 0..@stages.size { @stages[n].glass() <= offered_on(n) }
  // Nothing wakes at the other log, so there's no reminder for it.
  claim @stages.size + @reminders.size <= grown_size + 1

pub type Phase = traveling | choosing | ended

// The part that last woke at a checkpoint, and the body that it makes there.
pub data Mark { kind: MarkKind, part: Part, body: Body }
pub type MarkKind = choice | reminder

pub fn Journey.new() -> Journey {
  claim result.phase() == :traveling and result.body() == Body.bare()
  claim result.stages.size == 1 and not result.has_reached(0)
  claim result.reminders.is_empty()

  Journey { stages: [Stage { stretch: Stretch.pick(Body.bare(), :dunes) }] }
}

pub fn Journey.phase(self) -> Phase {
  if not @has_arrived { :traveling } else if @at < grown_size { :choosing } else { :ended }
}

pub fn Journey.body(self) -> Body { @stages[@at].body() }

pub fn Journey.stretch(self) -> read Stretch {
  claim passes_trial(@body(), result.ground)
  claim can_be_crossed(@body(), result.ground)

  @stages[@at].stretch
}

pub fn Journey.has_reached(self, checkpoint: Int) -> Bool {
  0 <= checkpoint < @stages.size and @stages[checkpoint].best is not none
}

pub fn Journey.choice_at(self, checkpoint: Int) -> Part? {
  if 0 <= checkpoint < @stages.size - 1 { @stages[checkpoint + 1].woke } else { none }
}

pub fn Journey.parts_woken(self) -> List<Part> {
  claim result.size == @stages.size - 1
  claim every n in 0..result.size { @choice_at(n) == result[n] }

  proof parts_line_up(@stages)
  @stages.filter_map(stage => stage.woke)
}

// The part that last woke at a checkpoint that has no choice now. It may no longer be able to wake.
pub fn Journey.reminder_at(self, checkpoint: Int) -> Part? {
  claim result is none or @choice_at(checkpoint) is none

  if checkpoint < @stages.size - 1 { none } else { @reminders.get(checkpoint - (@stages.size - 1)) }
}

// The reminder for the choice that's open, if its part is on offer.
pub spec fn Journey.last_time(self) -> Part? {
  claim every part: Part {
    (result == part)
      == (@phase() == :choosing and @reminder_at(@at) == part and @body().can_wake(part))
  }

  part = try @reminder_at(@at)
  if @phase() == :choosing and @body().can_wake(part) { part } else { none }
}

// A checkpoint's reminder, and the body that following the reminders that far would give. One whose
// part couldn't wake by then gives none, and is passed over on the way to those after it.
pub fn Journey.foresee(self, checkpoint: Int) -> (Part, Body)? {
  claim if result is some((part, _)) { @reminder_at(checkpoint) == part }

  // Where the choice is open, the trail agrees with the cards.
  claim if checkpoint == @at and @phase() == :choosing {
    match result {
      none => @last_time() is none
      some((part, body)) => @last_time() == part and body.grew_from(@body(), part)
    }
  }

  part = try @reminder_at(checkpoint)
  first = @stages.size - 1
  var body = @stages[first].body()
  for earlier in @reminders[..checkpoint - first] {
    if body.can_wake(earlier) { body = body.waking(earlier) }
  }

  if body.can_wake(part) { (part, body.waking(part)) } else { none }
}

// What a checkpoint shows: its choice, or else its reminder if that could wake.
pub fn Journey.mark_at(self, checkpoint: Int) -> Mark? {
  if @choice_at(checkpoint) is some(part) {
    return Mark { kind: :choice, part, body: @stages[checkpoint + 1].body() }
  }

  (part, body) = try @foresee(checkpoint)
  Mark { kind: :reminder, part, body }
}

// The mark on one of the cards, while a choice is open.
pub fn Journey.marked_card(self) -> Mark? {
  claim every part: Part {
    (result is some(mark) and mark.kind == :choice and mark.part == part)
      == (@phase() == :choosing and @choice_at(@at) == part)
  }

  claim every part: Part {
    (result is some(mark) and mark.kind == :reminder and mark.part == part)
      == (@last_time() == part)
  }

  // The marked card is always one that's on offer.
  claim if result is some(mark) {
    @body().can_wake(mark.part) and mark.body.grew_from(@body(), mark.part)
  }

  if @phase() == :choosing { @mark_at(@at) } else { none }
}

spec fn Journey.last_woke_at(self, checkpoint: Int) -> Part? {
  if @choice_at(checkpoint) is some(part) { part } else { @reminder_at(checkpoint) }
}

// Puts back a save's reminders, as far as there are checkpoints for them.
pub fn Journey.remember(edit self, parts: [Part]) {
  claim if @stages.size + parts.size <= grown_size + 1 { @reminders == parts }

  // They wake no part, reach no checkpoint and earn no glass.
  claim identical(@stages, old @stages) and @at == old @at and @has_arrived == old @has_arrived

  @reminders = parts[..min(parts.size, grown_size + 1 - @stages.size)]
}

// After going back, this still counts the later stretches, until a different choice forgets them.
pub fn Journey.total(self) -> Int {
  claim 0 <= result <= 12

  @stages.sum(stage => stage.glass())
}

pub fn Journey.arrive(edit self, crossing: Crossing) {
  proved require crossing.glass <= offered_on(@at)
  claim @has_arrived and @at == old @at and @has_reached(@at)

  // This stage keeps its best crossing, and nothing else changes in any stage.
  claim @stages.size == old @stages.size
  claim @stages[@at].best is some(best) and best.is_best_of(crossing, (old @stages)[@at].best)
  claim identical(@stages[@at], Stage { ..(old @stages)[@at], best: @stages[@at].best })
  claim every n in 0..@stages.size { n == @at or identical(@stages[n], (old @stages)[n]) }
  claim @reminders == old @reminders

  // No other checkpoint is reached or forgotten.
  claim every n: Int { @has_reached(n) == (n == @at or (old self).has_reached(n)) }

  // Trying a stretch again never costs the player any glass.
  claim @total() >= old @total()

  earlier = @stages[@at].best else crossing
  @stages[@at].best = if crossing.beats(earlier) { crossing } else { earlier }
  @has_arrived = true
}

// Returns false if this isn't the time, or the part can't wake.
pub fn Journey.wake(edit self, part: Part) -> Bool {
  claim result == (old @phase() == :choosing and old @body().can_wake(part))
  claim if not result { identical(self, old self) }

  // Exactly one part wakes, and no other can until the next checkpoint.
  claim if result { @body().grew_from(old @body(), part) }
  claim if result {
    @at == old @at + 1 and @phase() == :traveling and @choice_at(old @at) == part
  }

  // The stages so far are never touched, and choosing as before keeps the later ones too.
  claim every n in 0..=old @at { identical(@stages[n], (old @stages)[n]) }
  claim if old @choice_at(@at) == part { identical(@stages, old @stages) }

  // Choosing differently leaves no later checkpoint or choice to go to.
  claim if result and old @choice_at(@at) != part {
    @stages.size == @at + 1
      and every n in @at..=grown_size { not @has_reached(n) and @choice_at(n) is none }
  }

  // Every later checkpoint goes on knowing the part that last woke there, and learns no other.
  claim every n in @at..=grown_size { @last_woke_at(n) == (old self).last_woke_at(n) }
  claim if old @choice_at(@at) == part { @reminders == old @reminders }

  if @phase() != :choosing or not @body().can_wake(part) { return false }
  if @choice_at(@at) != part {
    stretch = Stretch.pick(@body().waking(part), way_for(part))
    last_woken = @parts_woken() + @reminders
    @reminders = if @at < last_woken.size { last_woken[@at + 1..] } else { [] }
    @stages.truncate(@at + 1)
    @stages.push(Stage { stretch, woke: part })
  }

  @at += 1
  @has_arrived = false
  true
}

// Returns false if the checkpoint hasn't been reached.
pub fn Journey.return_to(edit self, checkpoint: Int) -> Bool {
  claim result == old @has_reached(checkpoint)
  claim if not result { identical(self, old self) }

  // The choice is open again, to the body that first faced it, and nothing has been lost.
  claim if result {
    @at == checkpoint and @body() == (old @stages)[checkpoint].body()
  }

  claim if result and checkpoint < grown_size { @phase() == :choosing }
  claim if result and checkpoint == grown_size { @phase() == :ended }
  claim identical(@stages, old @stages) and @reminders == old @reminders

  if not @has_reached(checkpoint) { return false }
  @at = checkpoint
  @has_arrived = true
  true
}

// Every body along the way, from the bare log on.
pub fn Journey.ghosts(self) -> List<Body> {
  claim if @phase() == :ended {
    result.size == grown_size + 1 and result[grown_size] == @body()
  }

  claim every n in 0..result.size { result[n] == @stages[n].body() and result[n].size() == n }

  @stages.map(stage => stage.body())
}

import random
import ./attempt { Attempt }
import ./body { Part, bodies_of_size, body_of }
import ./creature { Creature, Push, ticks_per_second }
import ./glass { first_places }
import ./routes { way_for }
import ./scout { Scout }

// Every stretch that a player can meet with this many parts awake.
pub fn stretches_of_size(size: Int) -> List<Stretch> {
  if size == 0 { return [Stretch.pick(Body.bare(), :dunes)] }

  var choices = List<(Body, Way)>()
  for body in bodies_of_size(size - 1) {
    for part in body.choices() {
      choice = (body.waking(part), way_for(part))
      if not choices.has(choice) { choices.push(choice) }
    }
  }

  choices.map(((body, way)) => Stretch.pick(body, way))
}

// Whether a scout that takes over here gets the creature to `goal` within a minute.
fn reaches(edit creature: Creature, ground: Ground, goal: F64) -> Bool {
  var scout = Scout()
  for _ in 0..60 * ticks_per_second {
    if creature.position.x >= goal { return true }
    creature.step(ground, scout.push(creature.position.x))
  }

  false
}

// The places along a stretch from which a creature that stops for a rest can't go on to the end.
fn traps(stretch: Stretch) -> List<F64> {
  ground = stretch.ground
  var found = List<F64>(), traveler = Creature(stretch.body), x = 200.0
  while x < ground.length and reaches(edit traveler, ground, x) {
    var rested = copy traveler
    for _ in 0..3 * ticks_per_second { rested.step(ground, :neither) }
    if not reaches(edit rested, ground, ground.length) { found.push(x) }
    x += 200.0
  }

  if x < ground.length { found.push(x) }
  found
}

test "every choice leads to a stretch, and stopping for a rest on it never strands the body" {
  set_time_limit(120s)
  for stretch in stretches_of_size(each(0..=6)) { expect traps(stretch) == [] }
}

test "a stretch has the landform that its way promises" {
  size = each(1..=6)
  expect route_for(size, :dunes).features.count(it => it.landform == :dune) >= 2
  expect route_for(size, :rocks).features.count(it => it.landform is :boulder | :ledges) >= 2
  expect route_for(size, :pools).features.count(it => it.landform == :pool) >= 2
}

test "the same dune is lower for a body that hops on one leg than for one with two feet" {
  hopper = Stretch.pick(body_of([:neck, :head, :leg, :foot]), :dunes)
  walker = Stretch.pick(body_of([:leg, :leg, :foot, :foot]), :dunes)
  expect hopper.name == "The Whaleback" and walker.name == "The Whaleback"
  expect walker.ground.sites[1].height == 330.0
  expect hopper.ground.sites[1].height < 330.0
  expect not passes_trial(hopper.body, walker.ground)
}

type Presses = List<(Push, u8)> where it.size <= 30

type Percent = Int where 0 <= it <= 100
type Fate = crossed | buried | stranded

// A scout goes this far along the stretch, someone presses these keys, and a scout takes over.
fn fate(stretch: Stretch, start: Percent, presses: [(Push, u8)]) -> Fate {
  ground = stretch.ground
  var creature = Creature(stretch.body)
  if not reaches(edit creature, ground, ground.length * F64(start) / 100.0) { return :stranded }
  for (push, ticks) in presses {
    for _ in 0..ticks {
      creature.step(ground, push)
      is_above_ground = creature.position.y < ground.level(creature.position.x)
      if not is_above_ground { return :buried }
    }
  }

  if reaches(edit creature, ground, ground.length) { :crossed } else { :stranded }
}

// The generated test below makes too few runs to meet a rare trap, unless it's given `--for`. This
// one always tries every stretch. Each size gets as many runs, so the clumsy small bodies, which
// have few stretches, get the most on each.
test "random keys, pressed all along every stretch, neither bury the log nor strand it" {
  set_time_limit(5m)
  size = each(0..=6)
  stretches = stretches_of_size(size)
  runs = 1000.ceil_div(stretches.size)
  var rng = random.new(size), mishaps = List<(Fate, Text, Body, Int, List<(Push, u8)>)>()
  for stretch in stretches {
    for run in 0..runs {
      start = 100 * run / runs
      var presses = List<(Push, u8)>()
      for _ in 0..=rng.below(8) { presses.push((Push.all[rng.below(3)], u8(rng.below(256)))) }
      outcome = fate(stretch, start, presses)
      if outcome != :crossed {
        mishaps.push((outcome, stretch.name, stretch.body, start, presses))
      }
    }
  }

  expect mishaps == []
}

test "no run of keys buries the log or strands it" (
  wishes: List<Part>,
  start: Percent,
  presses: Presses,
) {
  set_time_limit(120s)
  var body = Body.bare(), way = Way.dunes
  for part in wishes {
    if body.size() == 6 or not body.can_wake(part) { continue }
    body = body.waking(part)
    way = way_for(part)
  }

  expect fate(Stretch.pick(body, way), start, presses) == :crossed
}

test "a one-legged log that rolls back down Marram Rise can climb it again" {
  body = body_of([:leg])
  ground = Stretch.pick(body, :dunes).ground
  var creature = Creature(body)
  expect reaches(edit creature, ground, ground.length / 2.0)
  for (push, ticks) in [(Push.neither, 107), (Push.left, 178), (Push.neither, 245)] {
    for _ in 0..ticks { creature.step(ground, push) }
  }

  expect reaches(edit creature, ground, ground.length)
}

test "a scout that has slid far down the Whaleback climbs it again" {
  body = body_of([:arm, :leg, :neck, :head])
  ground = Stretch.pick(body, :dunes).ground
  var creature = Creature(body)
  expect reaches(edit creature, ground, 1057.93)
  for (push, ticks) in [(Push.right, 58), (Push.neither, 367), (Push.left, 57)] {
    for _ in 0..ticks { creature.step(ground, push) }
  }

  expect reaches(edit creature, ground, ground.length)
}

test "the choices lead to 181 stretches" {
  expect List.filled_by(7, size => stretches_of_size(size).size).sum() == 181
}

test "no stretch passes its trial by losing a landform, or over half of one's height" {
  set_time_limit(120s)
  for body in bodies_of_size(each(0..=6)) {
    for way in Way.all {
      ground = Stretch.pick(body, way).ground
      features = route_for(body.size(), way).features
      expect ground.sites.map(it => it.landform) == features.map(it => it.landform)
      for n, site in ground.sites {
        expect ground.outline(site).any(point => point.y.abs() >= features[n].height / 2.0)
      }
    }
  }
}

fn setting_off(stretch: Stretch) -> Attempt {
  Attempt(stretch.body, places: first_places(stretch.body, stretch.ground))
}

// This player goes by what the page shows, and only changes keys once every `beat` seconds. They
// let go at a warning, go back for spilled glass, and take a run when they're stuck. A bold one
// doesn't let go on a climb, which some bodies can only tumble up.
fn brings_all_three(stretch: Stretch, beat: F64, is_bold: Bool) -> Bool {
  ground = stretch.ground
  var attempt = setting_off(stretch), now = 0.0, backs_up_until = 0.0
  while now < 60.0 and not attempt.has_crossed(ground) {
    x = attempt.creature.position.x
    if attempt.is_stuck() { backs_up_until = now + 1.0 }
    has_spilled = attempt.glass.pieces.any(it => it is :falling(_) or (it is :lying(at) and at < x))
    presses_on = is_bold and not has_spilled and ground.slope(x + 40.0) < -0.15
    way = if has_spilled or now < backs_up_until { Push.left } else { Push.right }
    attempt.advance(ground, if attempt.is_warned and not presses_on { :neither } else { way }, beat)
    now += beat
  }

  attempt.has_crossed(ground) and attempt.glass.carried() == 3
}

// One success could be a lucky bounce, so the same manner has to work at most speeds of reaction.
test "on every stretch with glass, a player with slow reactions brings all three across" {
  set_time_limit(120s)
  beats = [0.2, 0.25, 0.3, 0.35, 0.4]
  too_hard = stretches_of_size(each(3..=6)).filter(stretch => {
    [false, true].all(is_bold => beats.count(beat => brings_all_three(stretch, beat, is_bold)) < 4)
  })

  expect too_hard.map(stretch => (stretch.name, stretch.body)) == []
}

// Every journey has one of these stretches, so no journey gets all 12 this way.
test "only holding right never brings all three across a body's first stretch with glass" {
  set_time_limit(120s)
  for stretch in stretches_of_size(3) {
    var attempt = setting_off(stretch)
    attempt.advance(stretch.ground, :right, 600.0)
    expect attempt.has_crossed(stretch.ground) and attempt.glass.carried() < 3
  }
}

test "on Windrow, letting go at each warning until steady brings all three with no tumble" {
  stretch = Stretch.pick(body_of([:leg, :leg, :foot]), :dunes)
  (frame, reaction) = (1.0 / each(10.0, 60.0, 144.0), each(0.0, 0.25, 0.5))
  var attempt = setting_off(stretch), push = Push.right
  for _ in 0..10_000 {
    attempt.advance(stretch.ground, push, frame)
    if attempt.is_warned == (push == :neither) { continue }
    attempt.advance(stretch.ground, push, reaction)
    push = if push == :right { :neither } else { :right }
  }

  expect stretch.name == "Windrow" and attempt.has_crossed(stretch.ground)
  expect attempt.glass.carried() == 3 and attempt.creature.tumbles == 0
}

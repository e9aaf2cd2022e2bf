// Which parts of the log are awake, and which of the others may wake next.
import json { Json }

pub type Part = arm | hand | leg | foot | neck | head
pub Part is Json

// Other files can only get a Body from `bare` and `waking`, or from a save that keeps these claims,
// so no other kind of body can exist.
pub type Body {
  pub readonly arms: Int = 0,
  pub readonly hands: Int = 0,
  pub readonly legs: Int = 0,
  pub readonly feet: Int = 0,
  pub readonly necks: Int = 0,
  pub readonly heads: Int = 0,
}
  // Every hand, foot and head has a limb of its own to grow from.
  claim 0 <= @hands <= @arms <= 2
  claim 0 <= @feet <= @legs <= 2
  claim 0 <= @heads <= @necks <= 1

pub Body is Json

pub fn Body.bare() -> Body {
  claim result.size() == 0

  Body {}
}

pub fn Body.count(self, part: Part) -> Int {
  match part {
    :arm => @arms
    :hand => @hands
    :leg => @legs
    :foot => @feet
    :neck => @necks
    :head => @heads
  }
}

// How many parts are awake.
pub fn Body.size(self) -> Int { @arms + @hands + @legs + @feet + @necks + @heads }

pub fn Body.can_wake(self, part: Part) -> Bool {
  match part {
    :arm => @arms < 2
    :hand => @hands < @arms
    :leg => @legs < 2
    :foot => @feet < @legs
    :neck => @necks < 1
    :head => @heads < @necks
  }
}

pub fn Body.choices(self) -> List<Part> {
  claim every part: Part { result.has(part) == @can_wake(part) }

  Part.all.filter(part => @can_wake(part))
}

// Whether this body is `earlier` with one more of `part`, and nothing else changed.
pub spec fn Body.grew_from(self, earlier: Body, part: Part) -> Bool {
  every other: Part {
    @count(other) == earlier.count(other) + (if other == part { 1 } else { 0 })
  }
}

pub fn Body.waking(self, part: Part) -> Body {
  require @can_wake(part)
  claim result.grew_from(self, part)
  claim result.size() == @size() + 1

  match part {
    :arm => Body { ..self, arms: @arms + 1 }
    :hand => Body { ..self, hands: @hands + 1 }
    :leg => Body { ..self, legs: @legs + 1 }
    :foot => Body { ..self, feet: @feet + 1 }
    :neck => Body { ..self, necks: @necks + 1 }
    :head => Body { ..self, heads: @heads + 1 }
  }
}

// Every body of this size that some run of choices leads to.
pub fn bodies_of_size(size: Int) -> List<Body> {
  if size == 0 { return [Body.bare()] }

  var bodies = List<Body>()
  for smaller in bodies_of_size(size - 1) {
    for part in smaller.choices() {
      if not bodies.has(smaller.waking(part)) { bodies.push(smaller.waking(part)) }
    }
  }

  bodies
}

// A journey wakes six of the ten parts, so that two players seldom end with the same body.
pub const grown_size = 6

// No patch of sunlight is a dead end, or a choice of just one thing.
pub proof fn there_is_always_a_choice(body: Body) {
  require body.size() < grown_size
  claim any one: Part {
    any other: Part { one != other and body.can_wake(one) and body.can_wake(other) }
  }
}

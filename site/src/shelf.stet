// The grown bodies that have reached the other log, and the best total that each has had.
import json { Json }
import ./body { Body, bodies_of_size, grown_size }
import ./journey { Journey }

pub const grown_bodies = bodies_of_size(grown_size)

// A body is only its counts of parts, so the order that they woke in makes no difference.
pub type Shelf { bests: Map<Body, Int> = Map() }
  // Nothing takes a body off the shelf, or lowers its best.
  claim every method {
    every body, was in old @bests { @bests.get(body) is some(now) and now >= was }
  }

pub Shelf is Json

pub type News = new_body | new_best

pub fn Shelf.new() -> Shelf { Shelf {} }

pub fn Shelf.best(self, body: Body) -> Int? { @bests.get(body) }

pub fn Shelf.found(self) -> Int { grown_bodies.count(body => @bests.has(body)) }

// What a journey counts for on the shelf: the body that got to the other log, if one has, and the
// total as it is now, wherever the log is.
pub fn entry_for(journey: Journey) -> (Body, Int)? {
  claim (result is not none) == journey.has_reached(grown_size)
  claim if result is some((body, total)) {
    body == journey.stages[grown_size].body()
      and body.size() == grown_size
      and total == journey.total()
  }

  if not journey.has_reached(grown_size) { return none }
  (journey.stages[grown_size].body(), journey.total())
}

pub fn Shelf.record(edit self, body: Body, total: Int) -> News? {
  claim @best(body) == max(total, (old @best(body)) else total)
  claim every other: Body { other == body or @best(other) == (old self).best(other) }
  claim (result == :new_body) == (old @best(body) is none)
  claim (result is none) == (@best(body) == old @best(body))

  earlier = @best(body)
  if earlier is some(best) and best >= total { return none }
  @bests[body] = total
  if earlier is none { :new_body } else { :new_best }
}

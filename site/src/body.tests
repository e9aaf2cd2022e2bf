// The grown body that most tests use, in the order that its parts wake.
pub const walker = [Part.leg, :leg, :foot, :foot, :neck, :head]

pub fn body_of(parts: [Part]) -> Body {
  var body = Body.bare()
  for part in parts { body = body.waking(part) }
  body
}

pub fn every_body() -> List<Body> {
  var bodies = List<Body>()
  for size in 0..=grown_size { bodies.append(bodies_of_size(size)) }
  bodies
}

test "a bare log may wake an arm, a leg or a neck" {
  expect Body.bare().choices() == [:arm, :leg, :neck]
}

test "a hand is offered only while an arm lacks one" {
  expect body_of([:arm]).choices() == [:arm, :hand, :leg, :neck]
  expect body_of([:arm, :hand]).choices() == [:arm, :leg, :neck]
  expect body_of([:arm, :hand, :arm]).choices() == [:hand, :leg, :neck]
}

test "there is no third leg, and no second neck" {
  expect body_of([:leg, :leg, :neck]).choices() == [:arm, :foot, :head]
}

test "the choices lead to 83 bodies, of which 19 are fully grown" {
  expect every_body().size == 83
  expect bodies_of_size(grown_size).size == 19
}

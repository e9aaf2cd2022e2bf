import ./body { body_of, walker }
import ./journey { finished_walker, journey_through }

test "a body keeps its best total, whatever order its parts woke in" {
  var shelf = Shelf()
  expect shelf.found() == 0 and shelf.record(body_of(walker), 9) == :new_body

  again = body_of([:neck, :head, :leg, :foot, :leg, :foot])
  expect shelf.record(again, each(7, 9)) is none and shelf.best(again) == 9
  expect shelf.record(again, 10) == :new_best and shelf.found() == 1
}

test "only a finished journey is shelved, and its glass counts wherever the log is" {
  expect entry_for(journey_through(walker)) is none
  var journey = finished_walker()
  expect entry_for(journey) == (body_of(walker), 9)
  expect journey.return_to(1) and entry_for(journey) == (body_of(walker), 9)
}

test "a full shelf comes back from JSON" {
  var shelf = Shelf()
  for n, body in grown_bodies { expect shelf.record(body, n % 13) == :new_body }
  expect shelf.found() == 19 and json.decode<Shelf>(json.encode(shelf)) == shelf
}

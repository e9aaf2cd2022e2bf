import ./body { body_of }

fn three_ghosts_after(seconds: F64) -> List<Ghost> {
  var procession = Procession([Body.bare(), body_of([:leg]), body_of([:leg, :arm])])
  procession.advance(seconds)
  procession.in_line()
}

test "the ghosts appear one at a time, with the newest body in front" {
  expect three_ghosts_after(0.75).map(ghost => ghost.opacity) == [1.0, 0.5, 0.0]
  ghosts = three_ghosts_after(5.0)
  expect ghosts.map(ghost => ghost.pose.position.x) == [-165.0, 0.0, 165.0]
  expect ghosts.map(ghost => ghost.pose.limbs.size) == [0, 1, 2]
}

test "they move off at one pace, and the leader comes round again" {
  expect three_ghosts_after(7.0).map(ghost => ghost.pose.position.x) == [-60.0, 105.0, 270.0]
  expect three_ghosts_after(8.0).map(ghost => ghost.pose.position.x) == [45.0, 210.0, -285.0]
}

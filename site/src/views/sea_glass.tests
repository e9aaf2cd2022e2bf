import test_tabs { becomes_true, css, wait }
import ../body { body_of }
import ../player { glass_drawn, go_carefully, place_of, resume }

with test_tabs

test "two pieces are carried, spill to the left in a tumble, and are picked up on going back" {
  set_time_limit(120s)
  tab = resume([:leg, :leg, :foot])
  expect glass_drawn(tab) == [3, 0, 0]
  go_carefully(tab, "right", () => glass_drawn(tab) == [1, 0, 2])

  tab.key_down("right")
  expect becomes_true(10s, () => glass_drawn(tab) == [1, 2, 0])
  tab.key_up("right")
  expect becomes_true(1s, () => glass_drawn(tab) == [3, 0, 0])
  places = [3, 2, 1].map(n => place_of(tab, selector: ".lying:nth-last-child({n})").x)
  expect places[..2].all(x => 40.0 < place_of(tab).x - x < 140.0) and places[2] == 2208.0

  go_carefully(tab, "left", () => glass_drawn(tab) == [1, 0, 2])
}

test "a piece rides on the log's back, unless a hand is free to hold it" {
  pose = Pose.portrait(body_of([:arm, :hand, :leg]))
  expect pose.limbs[1].limb.kind == :arm and hold(pose, 0) == pose.limbs[1].tip
  expect [hold(pose, 1), hold(pose, 2)] == [Vector(-2.0, -29.0), Vector(-24.0, -29.0)]

  tab = resume([:leg, :leg, :foot, :foot])
  tab.key_down("right")
  wait(2s)
  expect (place_of(tab, selector: ".carried") - place_of(tab)).length().is_near(35.2, 0.3)
}

test "on the narrowest phone, glass lands in view, whichever way the log tumbles" {
  set_time_limit(120s)
  tab = resume([:leg, :leg, :foot])
  tab.resize(320, 568)
  go_carefully(tab, "right", () => glass_drawn(tab) == [1, 0, 2])
  tab.key_down(each("left", "right"))
  expect becomes_true(10s, () => glass_drawn(tab)[1] == 2)
  expect becomes_true(1s, () => glass_drawn(tab)[0] == 3)
  expect tab.bounding_boxes(css(".lying .shard"))[..2]
    .all(it => 0.0 < it.x < 300.0 and 0.0 < it.y < 460.0)
}

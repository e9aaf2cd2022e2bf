import test_tabs { BrowserTab, becomes_true, css, wait }
import ../body { Part, body_of }
import ../player { glass_drawn, go_carefully, open_walker, place_of, resume }

with test_tabs

test "two pieces are carried, spill to the left in a tumble, and are picked up on going back" {
  set_time_limit(120s)
  tab = resume([:leg, :leg, :foot])
  expect glass_drawn(tab) == [3, 0, 0]
  go_carefully(tab, "right", () => glass_drawn(tab) == [1, 0, 2])

  tab.key_down("right")
  expect becomes_true(10s, () => glass_drawn(tab) == [1, 2, 0])
  tab.key_up("right")
  expect becomes_true(1s, () => glass_drawn(tab) == [3, 0, 0])
  places = [3, 2, 1].map(n => place_of(tab, selector: ".lying:nth-last-child({n})").x)
  expect places[..2].all(x => 40.0 < place_of(tab).x - x < 140.0) and places[2] == 2208.0

  go_carefully(tab, "left", () => glass_drawn(tab) == [1, 0, 2])
}

test "a piece rides on the log's back, unless a hand is free to hold it" {
  pose = Pose.portrait(body_of([:arm, :hand, :leg]))
  expect pose.limbs[1].limb.kind == :arm and hold(pose, 0) == pose.limbs[1].tip
  expect [hold(pose, 1), hold(pose, 2)] == [Vector(-2.0, -29.0), Vector(-24.0, -29.0)]

  tab = resume([:leg, :leg, :foot, :foot])
  tab.key_down("right")
  wait(2s)
  expect (place_of(tab, selector: ".carried") - place_of(tab)).length().is_near(35.2, 0.3)
}

test "on the narrowest phone, glass lands in view, whichever way the log tumbles" {
  set_time_limit(120s)
  tab = resume([:leg, :leg, :foot])
  tab.resize(320, 568)
  go_carefully(tab, "right", () => glass_drawn(tab) == [1, 0, 2])
  tab.key_down(each("left", "right"))
  expect becomes_true(10s, () => glass_drawn(tab)[1] == 2)
  expect becomes_true(1s, () => glass_drawn(tab)[0] == 3)
  expect tab.bounding_boxes(css(".lying .shard"))[..2]
    .all(it => 0.0 < it.x < 300.0 and 0.0 < it.y < 460.0)
}

fn tally(tab: BrowserTab) -> List<Text> { tab.texts(css(".tally p")) }

// How many pieces the trail draws for each of the last four stretches.
fn on_trail(tab: BrowserTab) -> List<Int> {
  [4, 5, 6, 7].map(n => tab.count(css(".track:nth-of-type({n}) .shard")))
}

test "the first three stretches show no glass, and the sky tells of it before the fourth" {
  parts = [Part.leg, :leg]
  for size in 0..=2 {
    early = resume(parts[..size])
    expect early.count(css(".shard")) == 0 and tally(early) == []
    early.close()
  }

  tab = resume(parts, has_arrived: true)
  expect tab.has_text(css(".caption"), "Sea glass lies ahead")
  tab.click("Wake a foot")
  expect tab.has_text(css(".caption"), "Pick up sea glass for the other log. A tumble spills it")
  expect tally(tab) == ["Total 0 of 12", "Carrying 0"]
}

test "a careful crossing earns three pieces, and a retry or a reload puts back the next ones" {
  set_time_limit(5m)
  tab = resume([:leg, :leg, :foot])
  go_carefully(tab, "right", () => not tab.is_visible("Go right"))
  expect tally(tab) == ["Total 3 of 12"] and on_trail(tab) == [3, 0, 0, 0]
  expect (tab.stored(:local, "journey") else "").contains(`"tumbles":[3,3,3,0]`)

  wait(1s)
  tab.click("Wake a second foot")
  go_carefully(tab, "right", () => glass_drawn(tab) == [1, 0, 2])
  expect tally(tab) == ["Total 3 of 12", "Carrying 2"]
  if each(true, false) { tab.press("r") } else { tab.reload() }
  expect tally(tab) == ["Total 3 of 12", "Carrying 0"] and place_of(tab).x == 0.0

  // The Whaleback is 2,576 long.
  expect [3, 2, 1].map(n => place_of(tab, selector: ".lying:nth-last-child({n})").x)
    == [120.0, 1288.0, 2456.0]
}

test "the total and the trail keep the later bests, until a different part wakes" {
  set_time_limit(120s)
  tab = open_walker()
  tab.click("Go to checkpoint 1, where a leg woke")
  expect tally(tab) == ["Total 9 of 12"]
  tab.click("Go to checkpoint 5, where a neck woke")
  tab.click("Wake a neck")
  expect tally(tab) == ["Total 9 of 12", "Carrying 0"] and on_trail(tab) == [3, 1, 2, 3]
  expect tab.name_of(css(".track:nth-of-type(5) .earned"))
    == "The Whaleback: 1 of 3 pieces of sea glass"

  tab.click("Go to checkpoint 5, where a neck woke")
  tab.click("Wake an arm")
  expect tally(tab) == ["Total 4 of 12", "Carrying 0"] and on_trail(tab) == [3, 1, 0, 0]
}

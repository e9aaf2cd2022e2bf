import json
import test_tabs { BrowserTab, css, wait }
import ../body { Part, walker }
import ../journey { finished }
import ../player {
  cross, numbers_in, offers, old_save, open_game, open_saved, outcome, parts_drawn, place_of,
  resume, screens, shelf_in, start_over,
}
import ../saved { Saved }

with test_tabs

test "a whole journey ends with a ghost of each body, in order" {
  set_time_limit(5m)
  tab = open_game()
  var turns_drawn = List<F64>()
  for part in ["a leg", "a second leg", "an arm", "a foot", "a neck", "a head"] {
    cross(tab)
    wait(1s)
    turns = numbers_in(tab, ".player .figure", "transform")[2] / 360.0
    turns_drawn.push(turns.round())
    tab.click("Wake {part}")
  }

  expect tab.count(css(".ghost")) == 0 and tab.count(css(".scene .other-log .lids")) == 1
  cross(tab)
  wait(5s)
  expect offers(tab) == [] and tab.is_visible("Together")
  expect parts_drawn(tab, figure: ".scene .other-log") == [1, 0, 0, 0, 0, 0]

  ghosts = List.filled_by(tab.count(css(".ghost")), n => ".ghost:nth-child({n + 1}) .figure")
  expect ghosts.map(ghost => place_of(tab, selector: ghost).x)
    == [-495.0, -330.0, -165.0, 0.0, 165.0, 330.0, 495.0]
  expect ghosts.map(ghost => parts_drawn(tab, figure: ghost)) == [
    [0, 0, 0, 0, 0, 0],
    [0, 0, 1, 0, 0, 0],
    [0, 0, 2, 0, 0, 0],
    [1, 0, 2, 0, 0, 0],
    [1, 0, 2, 1, 0, 0],
    [1, 0, 2, 1, 1, 0],
    [1, 0, 2, 1, 1, 1],
  ]

  expect tab.texts(css("li strong"))
    == ["Rolling", "Hopping", "Stumbling", "Lurching", "Tottering", "Toddling", "Walking"]
  expect tab.texts(css(".place")) == [
    "The Wrack Line", "Marram Rise", "The Two Sisters", "The Knuckles", "The Whaleback",
    "Starfish Sound", "The Long Wade",
  ]

  // The log may arrive part of the way through a tumble, which the sunlight then finishes.
  counts = tab.texts(css(".tumbles"))
  expect counts.size == 7 and counts[6] == "0 tumbles"
  for n, drawn in turns_drawn {
    counted = counts[n].cut(' ').0.to_float() else panic("it should begin with a number")
    expect drawn - 1.0 <= counted <= drawn
  }

  tab.click("Go to checkpoint 6, where a head woke")
  expect tab.count(css(".ghost")) == 0
  tab.click("Go to the other log")
  expect tab.count(css(".ghost")) == 7
}

test "a body that was given up by going back has no ghost" {
  set_time_limit(120s)
  tab = resume([:leg, :leg, :arm, :foot, :neck, :hand], has_arrived: true)
  expect parts_drawn(tab, figure: ".ghost:nth-child(7)") == [1, 1, 2, 1, 1, 0]

  tab.click("Go to checkpoint 6, where a hand woke")
  tab.click("Wake a head")
  cross(tab)
  expect tab.count(css(".ghost")) == 7
  expect parts_drawn(tab, figure: ".ghost:nth-child(7)") == [1, 0, 2, 1, 1, 1]
}

test "all seven ghosts can be seen, on a wide screen and on a phone" {
  set_time_limit(120s)
  tab = resume([:leg, :leg, :arm, :foot, :neck, :head], has_arrived: true)
  wait(5s)
  for n in 1..=7 {
    expect numbers_in(tab, ".ghost:nth-child({n})", "opacity") == [0.88]
  }

  for (width, height) in [(1280, 800), (320, 568), (568, 320)] {
    tab.resize(width, height)
    ghosts = tab.bounding_boxes(css(".ghost"))
    expect ghosts.size == 7
    expect ghosts.all(it => it.x >= 0.0 and it.y >= 0.0 and it.x + it.width <= F64(width))
  }
}

// Plays the last stretch, whose three pieces a grown body can't spill, after earning these.
fn finish(tab: BrowserTab, parts: [Part], earned: [Size]) {
  saved = Saved { parts, tumbles: [3; 6], glass: List.filled(3, Size(0)) + earned, at: 6 }
  tab.store(:local, "journey", json.encode(saved))
  cross(tab)
}

test "the other log is given each piece, and the ending says just when a body or its best is new" {
  set_time_limit(5m)
  tab = open_game()
  other = open_game()
  other.hide()
  finish(tab, walker, [3, 1, 2])
  expect outcome(tab) == ["You brought 9 of 12 pieces of sea glass.", "A new body for your shelf!"]
  expect tab.count(css(".gift .shard")) == 9
  expect List.filled_by(7, n => tab.count(css(".ending li:nth-child({n + 1}) .shard")))
    == [0, 0, 0, 3, 1, 2, 3]

  start_over(tab)
  expect outcome(tab) == [] and tab.count(css(".gift")) == 0
  finish(tab, [:neck, :head, :leg, :foot, :leg, :foot], [2, 0, 2])
  expect outcome(tab) == ["You brought 7 of 12 pieces of sea glass."]
  other.show()
  expect shelf_in(tab) == ["1 of 19 found", "9 of 12"] and shelf_in(other) == shelf_in(tab)
  other.reload()
  expect shelf_in(other) == ["1 of 19 found", "9 of 12"]
  other.close()

  finish(tab, walker, [3, 2, 2])
  expect outcome(tab) == ["You brought 10 of 12 pieces of sea glass.", "A new best for this body!"]
}

test "a journey that was finished before there was glass has a happy ending with none" {
  tab = open_game()
  tab.store(:local, "journey", old_save(6), is_heard: false)
  tab.reload()
  expect tab.is_visible("Together") and tab.count(css(".ghost")) == 7
  expect tab.texts(css(".tumbles")) == List.filled(7, Text("3 tumbles"))
  expect outcome(tab)[0] == "0 of 12 pieces of sea glass. You're the gift."
  expect tab.count(css(".gift .shard")) == 0 and shelf_in(tab) == ["1 of 19 found", "0 of 12"]
}

test "on any screen, nothing hides either log or the gift" {
  set_time_limit(5m)
  tab = open_saved(Saved.of(finished(walker, [3, 3, 3, 3])))
  wait(5s)
  for (width, height) in screens {
    tab.resize(width, height)
    covers =
      [".ending", ".outcome", "nav", ".tally", ".toolbar"].map(it => tab.bounding_box(css(it)))
    sights = [".player", ".scene .other-log", ".gift"].map(it => tab.bounding_box(css(it)))
    for n, cover in covers {
      expect (width, n, (sights + covers[..n]).filter(it => it.overlaps(cover))) == (width, n, [])
    }

    expect (sights + covers).all(it => it.x >= 0.0 and it.x + it.width <= F64(width))
  }
}

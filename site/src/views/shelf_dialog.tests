import test_tabs { BrowserTab, css, role, wait }
import ../player { open_game, open_walker, parts_drawn, place_of, resume }

with test_tabs

const walkers_name = "2 legs, 2 feet, 1 neck, 1 head"

fn name_shown(tab: BrowserTab) -> List<Text> { tab.texts(css("#shelf-name")) }

test "the shelf begins as 19 silhouettes, and play waits while it's open" {
  tab = resume([:leg, :leg, :foot])
  tab.key_down("right")
  wait(1300ms)
  tab.press("b")
  expect tab.is_visible("0 of 19 found") and tab.count(css(".silhouette .figure")) == 19

  place = place_of(tab)
  tab.key_up("right")
  tab.press("r")
  wait(3s)
  expect place_of(tab) == place and tab.count(css(".gauge.warned")) == 1
  tab.press("escape")
  wait(1s)
  expect place_of(tab) != place and tab.is_visible("Steady")
}

test "the 19 silhouettes have 19 names, and each shows when it's pointed at or focused" {
  set_time_limit(120s)
  tab = open_game()
  tab.press("b")
  expect name_shown(tab) == []

  is_pointing = each(true, false)
  var names = Set<Text>()
  for n in 1..=19 {
    picture = ".silhouette:nth-child({n}) .picture"
    if is_pointing { tab.hover(css(picture)) } else { tab.press("tab") }
    name = tab.attribute(css(picture), "aria-label") else panic("the place has no name")
    expect name_shown(tab) == [name]
    if name == walkers_name {
      expect parts_drawn(tab, figure: picture) == [0, 0, 2, 2, 1, 1]
    }

    names.add(name)
  }

  expect names.size == 19 and names.has(walkers_name)
  if is_pointing { tab.hover("Close") } else { tab.focus("Close") }
  expect name_shown(tab) == []
}

test "a body that's found is named too, and only the others are called not found" {
  set_time_limit(120s)
  tab = open_walker()
  tab.press("b")
  tab.hover(css(".found .best"))
  expect name_shown(tab) == [walkers_name]
  tab.click(css(".found .picture"))
  tab.click(css(".found .best"))
  expect name_shown(tab) == [walkers_name]
  expect tab.count(css(".shelf li", text: "Not found yet")) == 18

  tab.press("escape")
  expect name_shown(tab) == [] and tab.count(role(:dialog)) == 0
}

test "on a phone, a tap shows the whole name, and finds nothing" {
  set_time_limit(120s)
  tab = open_game()
  (width, height) = each((320, 568), (568, 320))
  tab.resize(width, height)
  tab.tap("Shelf of bodies")
  longest = "1 arm, 1 hand, 1 leg, 1 foot, 1 neck, 1 head"
  for name in ["2 arms, 2 hands, 2 legs", longest, walkers_name, walkers_name] {
    tab.tap(role(:img, name))
    wait(500ms)
    expect name_shown(tab) == [name] and not tab.overflows_horizontally(css("#shelf-name"))
    box = tab.bounding_box(css("#shelf-name"))
    expect box.x >= 0.0 and box.x + box.width <= F64(width)
    expect box.y >= 0.0 and box.y + box.height <= F64(height)
    expect not box.overlaps(tab.bounding_box(css(".shelf hgroup")))
    expect not box.overlaps(tab.bounding_box(role(:img, name)))
  }

  expect tab.is_visible("0 of 19 found")
}

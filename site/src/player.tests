// What the page's tests share, to open the game, to play it and to read it back.
import json
import test_tabs { BrowserTab, becomes_true, css, open_tab, wait }
import ./body { Part }
import ./journey { finished_walker }
import ./saved { Saved }
import ./vector { Vector }

// The widths and heights to try a layout on: phones held either way, tablets and laptops.
pub const screens = [
  (320, 568), (375, 553), (390, 740), (390, 800), (480, 320), (568, 320), (800, 390), (820, 1100),
  (1024, 768), (1280, 720), (1280, 800), (1366, 660),
]

// Ten frames a second is the slowest at which the game keeps up with the clock. It's muted, since
// sound would move a test from the simulated browser to Chromium, which is slower.
pub fn open_game() -> BrowserTab {
  tab = open_tab("/")
  tab.store(:local, "muted", "true")
  tab.set_frame_rate(10)
  tab
}

pub fn open_saved(saved: Saved) -> BrowserTab {
  tab = open_game()
  tab.store(:local, "journey", json.encode(saved))
  tab.reload()
  tab.set_frame_rate(10)
  tab
}

// Opens a saved game that has just woken the last of these parts, or has crossed the stretch after.
pub fn resume(parts: [Part], has_arrived: Bool = false) -> BrowserTab {
  crossed = if has_arrived { parts.size + 1 } else { parts.size }
  open_saved(Saved { parts, tumbles: List.filled(crossed, Size(3)), at: parts.size, has_arrived })
}

pub fn open_walker() -> BrowserTab { open_saved(Saved.of(finished_walker())) }

// A journey that was finished before there was glass, and is now at this checkpoint.
pub fn old_save(at: Int) -> Text {
  `{"parts":["leg","leg","foot","foot","neck","head"],"tumbles":[3,3,3,3,3,3,3],`
    + `"has_arrived":true,"at":`
    + "{at}"
    + `}`
}

// Plays to the end of the stretch, and takes a run-up whenever the page suggests one.
pub fn cross(tab: BrowserTab) {
  tab.key_down("right")
  for _ in 0..8 {
    _ = becomes_true(40s, () => not tab.is_visible("Go right") or tab.is_visible("Stuck?"))
    if not tab.is_visible("Go right") {
      tab.key_up("right")
      return wait(1s)  // The cards take no clicks until then.
    }

    tab.key_down("left")
    wait(1s)
    tab.key_up("left")
    wait(4s)
  }

  panic("the log didn't get across")
}

// Holds → over a stretch that needs no run-up, and stops in the frame that the log arrives.
pub fn arrive(tab: BrowserTab) {
  tab.key_down("right")
  expect becomes_true(40s, () => not tab.is_visible("Go right"))
  tab.key_up("right")
}

// Holds a key, and at each warning lets go until steady.
pub fn go_carefully(tab: BrowserTab, key: Str, is_done: fn() -> Bool) {
  for _ in 0..40 {
    tab.key_down(key)
    _ = becomes_true(40s, () => is_done() or tab.is_visible("Let go!"))
    tab.key_up(key)
    _ = becomes_true(2s, () => is_done() or tab.is_visible("Steady"))
    if is_done() { return }
  }

  panic("the log didn't get there")
}

// Moves the mouse to a place in the window, whatever is there.
pub fn point(tab: BrowserTab, x: F64, y: F64) { tab.point_at(css("main"), x, y) }

pub fn start_over(tab: BrowserTab) {
  tab.click("Start over")
  tab.click("Wash ashore again")
}

// The numbers in an attribute such as "translate(3 4) rotate(90)" or "M 0 0 L 8 -2".
pub fn numbers_in(tab: BrowserTab, selector: Str, name: Str) -> List<F64> {
  text = tab.attribute(css(selector), name) else panic("the attribute is missing")
  text.replace("(", " ").replace(")", " ").split(' ').list().filter_map(word => word.to_float())
}

pub fn place_of(tab: BrowserTab, selector: Str = ".player .figure") -> Vector {
  numbers = numbers_in(tab, selector, "transform")
  Vector(numbers[0], numbers[1])
}

// How many arms, hands, legs, feet, necks and heads are drawn in a figure.
pub fn parts_drawn(tab: BrowserTab, figure: Str = ".player") -> List<Int> {
  ["arm", "hand", "leg", "foot", "neck", "head"].map(part => tab.count(css("{figure} .{part}")))
}

// How many pieces of glass are drawn lying, falling and carried.
pub fn glass_drawn(tab: BrowserTab) -> List<Int> {
  ["lying", "falling", "carried"].map(state => tab.count(css(".scene .{state} .shard")))
}

pub fn offers(tab: BrowserTab) -> List<Text> { tab.texts(css(".offer strong")) }

pub fn highlighted(tab: BrowserTab) -> List<Text> { tab.texts(css(".offer.eyed strong")) }

// Each mark, and then the title of the card that it's on.
pub fn marks(tab: BrowserTab) -> List<Text> {
  tab.texts(css(".offer mark, .offer:has(mark) strong"))
}

// Opens the shelf, and reads how many are found and then each one's best.
pub fn shelf_in(tab: BrowserTab) -> List<Text> {
  tab.click("Shelf of bodies")
  lines = tab.texts(css(".shelf hgroup p")) + tab.texts(css(".shelf .best"))
  tab.click("Close")
  lines
}

// The words under the heading in the sky.
pub fn sky(tab: BrowserTab) -> List<Text> { tab.texts(css(".caption p")) }

pub fn outcome(tab: BrowserTab) -> List<Text> { tab.texts(css(".outcome > *")) }

import test_tabs { css, wait }
import ../player { numbers_in, open_game, place_of, resume }

with test_tabs

test "the first stretch is drawn with its dunes, its boulder and its pool" {
  tab = open_game()

  // The first dune is 400 wide and 44 high, and the pool, from 864, is 384 wide and 50 deep.
  sand = tab.attribute(css(".sand.layer-0"), "d") else ""
  expect sand.contains("L 440 -44 ") and sand.contains("L 1056 50 ")
  expect numbers_in(tab, ".rock", "d")[0] == 688.0
  expect numbers_in(tab, ".water", "x") == [864.0] and numbers_in(tab, ".water", "width") == [384.0]
}

test "a rolling log kicks up sand" {
  tab = open_game()
  expect tab.count(css(".puff")) == 0
  tab.key_down("right")
  wait(2s)
  expect tab.count(css(".puff.of-sand")) > 0
}

test "the sunlight is drawn where the choice is made" {
  tab = resume([], has_arrived: true)
  expect place_of(tab, selector: ".shaft").x == 1896.0 and place_of(tab).x == 1896.0
}

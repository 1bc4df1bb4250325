import test_tabs { css, open_blank_tab, wait }
import ./rules/itinerary { puzzle_for }
import ./steps {
  caption, guess, heading, just_off, look_again, open_game, shows_land, shows_view_from,
  start_voyage, tally, today,
}

with test_tabs

test "a link leads to the same islands, even in a tab that was on another voyage" {
  tab = start_voyage()
  tab.visit("/?voyage=42")
  tab.set_frame_rate(4)
  tab.click("Sail voyage 42")
  tab.click("Take a look")
  wait(1s)
  puzzle = puzzle_for(42, :first)
  expect shows_view_from(tab, puzzle.island.terrain, puzzle.answer)
}

test "a link that names no voyage is ignored" {
  tab = open_game(each("/?voyage=", "/?voyage=-1", "/?voyage=4294967296", "/?voyage=north"))
  expect tab.texts(css(".orders button")) == ["Sail today's voyage", "Random voyage"]
}

test "a reload keeps the score, and doesn't give a look back" {
  set_time_limit(2m)
  tab = start_voyage()
  guess(tab, just_off(puzzle_for(today, :first).answer))
  tab.reload()
  expect heading(tab) == "Close by. 400 m off, for 90 points"

  tab.click("Next island")
  tab.click("Take a look")
  tab.reload()
  expect tally(tab) == "Island 2 of 5 · 90 points"
  expect tab.is_enabled(look_again) and not shows_land(tab)
}

test "a saved voyage that breaks the rules isn't taken up" {
  tab = open_blank_tab()
  tab.store(:tab, "voyage", `{"trip":{"number":42,"log":[],"looks":1,"is_revealed":true}}`)
  tab.visit("/?voyage=42")
  expect tab.is_visible("Sail voyage 42")
  tab.store(:tab, "voyage", `{"trip":{"number":42,"log":[],"looks":1,"is_revealed":false}}`)
  tab.reload()
  expect tab.is_visible("Drop anchor")
}

test "leaving asks first, and then forgets the voyage and its glimpse" {
  tab = start_voyage()
  tab.click("Take a look")
  tab.click("Leave the voyage")
  tab.click("Stay")
  expect tab.is_visible("Drop anchor")

  tab.click("Leave the voyage")
  tab.click("Leave")
  expect caption(tab) == ["From the south (180°), 3.0 km out", "Left to right: 3, 2, 1, 4"]
  expect tab.address() == "/"
  tab.visit("/?voyage={today}")
  expect tab.is_visible("Sail voyage {today}")
}

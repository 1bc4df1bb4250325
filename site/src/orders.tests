import test_tabs { css, role, wait }
import ./rules/fixtures { just_off }
import ./rules/itinerary { puzzle_for }
import ./rules/shapes { spot_at }
import ./testing/chart_pixels { chart_color }
import ./testing/page_text { caption, heading, tally }
import ./testing/steps {
  anchor_at, guess, look_again, place_boat, start_voyage, today, wait_for_frame,
}
import ./testing/view_pixels {
  faint_plume, has_pin, plume_angle, shows_land, shows_view_from, steams_at,
}

with test_tabs

test "the fog lifts on the sailor's view for as long as the page says, and only when asked" {
  tab = start_voyage()
  puzzle = puzzle_for(today, :first)
  wait(2s)
  expect tab.is_visible("10 seconds") and not shows_land(tab)

  tab.click("Take a look")
  wait(2600ms)
  expect caption(tab) == ["What the sailor saw", "The fog closes in 8 s"]
  expect shows_view_from(tab, puzzle.island.terrain, puzzle.answer)
  wait(7s)
  expect shows_land(tab)
  wait(1s)
  expect caption(tab) == ["Fog hides the island"] and not shows_land(tab)
}

test "placing the boat gives nothing away" {
  set_time_limit(2m)
  tab = start_voyage()
  puzzle = puzzle_for(today, :first)
  elsewhere = puzzle.answer.moved(clockwise: 900)
  tab.click("Take a look")
  place_boat(tab, elsewhere)
  wait(1s)
  expect shows_view_from(tab, puzzle.island.terrain, puzzle.answer)
  expect not [elsewhere, puzzle.answer].any(spot => has_pin(tab, puzzle.island.summits[0], spot))
  for point in [puzzle.answer.point(), puzzle.island.summits[1].node.point()] {
    expect chart_color(tab, "#marks", point.x, point.y).a == 0
  }

  wait(10s)
  place_boat(tab, puzzle.answer)
  wait_for_frame()
  expect caption(tab) == ["Fog hides the island"] and not shows_land(tab)
}

test "a glimpse isn't used up while the tab is hidden" {
  tab = start_voyage()
  tab.click("Take a look")
  wait(1s)
  tab.hide()
  wait(1m)
  tab.show()
  wait_for_frame()
  expect tab.texts(role(:timer)) == ["The fog closes in 9 s"]
}

test "there's no boat before a look, and no anchor before a boat" {
  tab = start_voyage()
  place_boat(tab, spot_at(90))
  tab.click("Take a look")
  tab.press("enter")
  expect tab.is_disabled("Drop anchor")
  place_boat(tab, spot_at(90))
  expect tab.is_visible("Your boat is in the east (90°), 3.0 km out.")
  expect tab.is_enabled("Drop anchor")
}

test "there's one more look, which costs 15 points" {
  set_time_limit(2m)
  tab = start_voyage()
  tab.click("Take a look")
  expect tab.is_disabled(look_again)
  wait(11s)
  tab.click(look_again)
  wait(9s)
  expect shows_land(tab)
  wait(2s)
  expect tab.is_disabled(look_again)
  anchor_at(tab, just_off(puzzle_for(today, :first).answer))
  expect heading(tab) == "Close by. 400 m off, for 75 points with −15 for looking again"
}

test "the next island starts in fog with no boat, even if the last glimpse was cut short" {
  set_time_limit(2m)
  tab = start_voyage()
  guess(tab, puzzle_for(today, :first).answer)
  expect heading(tab) == "Spot on! 0 m off, for 100 points"
  tab.click("Next island")
  wait_for_frame()
  expect tally(tab) == "Island 2 of 5 · 100 points" and not shows_land(tab)
  tab.click("Take a look")
  expect tab.texts(role(:timer)) == ["The fog closes in 9 s"] and tab.is_disabled("Drop anchor")
}

test "an island can be played with the keys alone, and a second Enter changes nothing" {
  tab = start_voyage()
  for key in ["tab", "enter", "left", "left", "down"] { tab.press(key) }
  expect tab.is_visible("Your boat is in the south (182°), 3.1 km out.")
  tab.press("enter")
  before = tally(tab)
  tab.press("enter")
  tab.press_in(css(".chart"), "enter")
  expect tab.is_visible("Next island") and tally(tab) == before
}

test "the steam rises from summit 1, as the page says" {
  tab = start_voyage()
  expect tab.has_text(css(".orders"), "Summit 1 is still steaming")
  tab.click("Take a look")
  wait(2s)

  // From the east, summit 1 is 3.5° left of the middle. Summit 2 is lower, so a plume at its height
  // would be its own.
  puzzle = puzzle_for(today, :first)
  expect steams_at(tab, today, :first, -3.5)
  expect plume_angle(tab, puzzle.island.summits[1], puzzle.answer, faintest: faint_plume) is none
}

// What has to hold on every island of a voyage, and not only on the first.
import test_tabs { BrowserTab, TestColor, css, wait }
import ./rules/itinerary { Leg, puzzle_for }
import ./testing/chart_pixels { shows_chart_of }
import ./testing/steps { anchor_at, open_game, place_boat, wait_for_frame }
import ./testing/view_pixels { shows_land, shows_view_from, steams_from_summit_1, view_pixel }

with test_tabs

// Steers the boat round an island of voyage 7, under a still sky.
fn expect_steam_all_round(tab: BrowserTab, leg: Leg, steams: Bool) {
  puzzle = puzzle_for(7, leg)
  (x, y) = view_pixel(tab, puzzle.island.summits[0], puzzle.answer)
  var skies = Set<TestColor>()
  for turn in [0, 1200, 2400] {
    boat = puzzle.answer.moved(clockwise: turn)
    place_boat(tab, boat)
    wait_for_frame()
    expect steams_from_summit_1(tab, 7, leg, boat) == steams
    skies.add(tab.color_at(css("#sky"), x, y - 10.0))
  }

  // Nothing in a cooled island's sky follows the boat, however faintly.
  if not steams { expect skies.size == 1 }
}

test "each island's chart and glimpse are of its own grid, and its fog and steam are as it says" {
  set_time_limit(4m)
  tab = open_game("/?voyage=7", is_still: true)
  tab.click("Sail voyage 7")
  for i, (seconds, steams) in [(10, true), (9, true), (8, false), (7, false), (6, false)] {
    puzzle = puzzle_for(7, Leg.all[i])
    wait_for_frame()
    expect shows_chart_of(tab, puzzle.island.terrain) and not shows_land(tab)
    expect tab.is_visible("{seconds} seconds")
    expect tab.has_text(css(".orders"), "Summit 1 is still steaming") == steams
    expect tab.has_text(css(".orders"), "on a second look, summit 1 will steam") == not steams

    tab.click("Take a look")
    wait(1s * seconds - 500ms)
    expect shows_view_from(tab, puzzle.island.terrain, puzzle.answer)
    wait(1500ms)
    expect not shows_land(tab)

    anchor_at(tab, puzzle.answer)
    expect_steam_all_round(tab, Leg.all[i], steams)
    if i < 4 { tab.click("Next island") }
  }
}

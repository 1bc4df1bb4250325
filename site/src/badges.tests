// Each summit keeps its number, on the chart and in the view.
import test_tabs { BrowserTab, css }
import ./rules/fixtures { at_island }
import ./rules/island { Summit }
import ./rules/itinerary { Leg, puzzle_for }
import ./rules/sighting { sightings_from }
import ./testing/figures { Badge, badge_above, badge_at, badge_colors }
import ./testing/steps { chart_pixel, guess, resume, wait_for_frame }
import ./testing/view_pixels { view_pixel }

with test_tabs

fn badge_on_chart(tab: BrowserTab, layer: Str, summit: Summit) -> Badge {
  (x, y) = chart_pixel(tab, summit.node.point().x, summit.node.point().y)
  badge_at(tab, layer, x, y)
}

test "every badge reads as its summit's number, before the guess and all through the passage" {
  set_time_limit(5m)
  (leg, summit_count) = each((Leg.first, 3), (Leg.fourth, 5), (Leg.fifth, 6))
  puzzle = puzzle_for(7, leg)
  expect puzzle.island.summits.size == summit_count
  wrong = puzzle.answer.moved(clockwise: -1600)
  tab = resume(at_island(7, leg))
  tab.resize(1280, 800, pixel_ratio: 2.0)
  wait_for_frame()
  for i, summit in puzzle.island.summits {
    expect badge_on_chart(tab, "#rings", summit)
      == Badge { figure: i + 1, color: badge_colors[i], is_hollow: false }
  }

  guess(tab, wrong)
  var hollow_count = 0
  for quarter in 0..=4 {
    tab.type(css(".passage input"), "{quarter * 250}")
    wait_for_frame()
    boat = wrong.moved(clockwise: quarter * 400)
    for i, seen in sightings_from(puzzle.island, boat) {
      expected = Badge { figure: i + 1, color: badge_colors[i], is_hollow: seen.is_hidden() }
      (x, y) = view_pixel(tab, seen.summit, boat)
      expect badge_above(tab, expected.color, x, y) == expected
      expect badge_on_chart(tab, "#marks", seen.summit) == expected
      if expected.is_hollow { hollow_count += 1 }
    }
  }

  expect hollow_count > 0
  expect tab.texts(css(".summits li"))
    == puzzle.island.summits.map(top => "{top.number} {top.height} m")
}

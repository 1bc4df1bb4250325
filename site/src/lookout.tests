import test_tabs { wait }
import ./rules/itinerary { puzzle_for }
import ./rules/shapes { spot_at }
import ./testing/page_text { caption }
import ./testing/steps { open_game, place_boat, wait_for_frame }
import ./testing/view_pixels { has_pin, shows_view_from }

with test_tabs

test "the painted skyline is the grid's, as it's seen from the boat" {
  tab = open_game("/")
  island = puzzle_for(21, :second).island
  for spot in [spot_at(20, range: 2650), spot_at(135), spot_at(260, range: 3350)] {
    place_boat(tab, spot)
    wait_for_frame()
    expect shows_view_from(tab, island.terrain, spot)
    expect not shows_view_from(tab, island.terrain, spot.moved(clockwise: 100))
    expect island.summits.all(summit => has_pin(tab, summit, spot))
  }
}

test "the practice boat circles the island until it's steered" {
  tab = open_game("/")
  expect caption(tab)[0] == "From the south (180°), 3.0 km out"
  wait(8s)
  expect caption(tab)[0].starts_with("From the southwest")
  place_boat(tab, spot_at(90))
  wait(2s)
  expect caption(tab)[0] == "From the east (90°), 3.0 km out"
}

test "the practice boat stays still for someone who wants less motion" {
  tab = open_game("/", is_still: true)
  wait(1s)
  expect caption(tab)[0] == "From the south (180°), 3.0 km out"
}

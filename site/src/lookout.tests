import test_tabs { open_tab }
import ./rules/itinerary { puzzle_for }
import ./steps { shows_view_from }

with test_tabs

test "the painted skyline is the grid's, as it's seen from the boat" {
  tab = open_tab("/")
  puzzle = puzzle_for(3, :second)
  expect shows_view_from(tab, puzzle.island.terrain, puzzle.answer)
  expect not shows_view_from(tab, puzzle.island.terrain, puzzle.answer.moved(clockwise: 100))
}

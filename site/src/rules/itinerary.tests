test "a voyage's number gives the same puzzle each time, and each leg a new island" {
  puzzle = puzzle_for(7, :second)
  expect puzzle_for(7, :second) == puzzle
  expect puzzle_for(7, :third).island.summits != puzzle.island.summits
  expect puzzle_for(8, :second).island.summits != puzzle.island.summits
}

test "the islands gain summits as a voyage goes on" {
  expect Leg.all.map(leg => puzzle_for(7, leg).island.summits.size) == [3, 4, 4, 5, 6]
}

test "a voyage's islands have different names" (number: VoyageNumber) {
  expect Set.of(Leg.all.map(leg => island_name(number, leg))).size == 5
}

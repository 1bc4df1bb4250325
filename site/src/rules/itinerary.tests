import ./sighting { sightings_from }
import ./skyline { skyline_from }
import ./waters { Spot }

test "a voyage's number gives the same puzzle each time, and each leg a new island" {
  puzzle = puzzle_for(7, :second)
  expect puzzle_for(7, :second) == puzzle
  expect puzzle_for(7, :third).island.summits != puzzle.island.summits
  expect puzzle_for(8, :second).island.summits != puzzle.island.summits
}

test "the islands gain summits as a voyage goes on" {
  expect Leg.all.map(leg => puzzle_for(7, leg).island.summits.size) == [3, 4, 4, 5, 6]
}

test "a voyage's islands have different names" (number: VoyageNumber) {
  expect Set.of(Leg.all.map(leg => island_name(number, leg))).size == 5
}

test "no sampled spot a kilometer from a real answer shares 85% of its silhouette" {
  puzzle = puzzle_for(11, each(Leg.first, Leg.third, Leg.fifth))
  sketch = skyline_from(puzzle.island.terrain, puzzle.answer)
  for bearing in 0..3600 by 50 {
    for range in [2700, 3000, 3300] {
      other = Spot { bearing, range }
      if (other.point() - puzzle.answer.point()).length() < 1000.0 { continue }
      var differing = 0, whole = 0
      for i, rise in skyline_from(puzzle.island.terrain, other) {
        differing += (Int(rise) - Int(sketch[i])).abs()
        whole += max(rise, sketch[i])
      }

      expect differing * 100 > whole * 15
    }
  }
}

test "a steaming island whose first fair spot hides summit 1 is sketched from another" {
  (number, leg) = each((55, Leg.first), (131, Leg.first), (1, Leg.second))
  puzzle = puzzle_for(u32(number), leg)
  expect not sightings_from(puzzle.island, puzzle.answer)[0].is_hidden()
}

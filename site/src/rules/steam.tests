import ./itinerary { VoyageNumber, puzzle_for }
import ./shapes { spot_at }
import ./sighting { suits_first_two_islands }

// Whether a puzzle has stirred after no look, one look and two.
fn stirrings(number: VoyageNumber, leg: Leg) -> List<Bool> {
  puzzle = puzzle_for(number, leg)
  [0, 1, 2].map(looks => stirs(leg, looks, puzzle.island, puzzle.answer))
}

test "a cooled island stirs for its second look, and not before" {
  expect stirrings(42, each(Leg.third, Leg.fourth, Leg.fifth)) == [false, false, true]
}

test "the first two islands never cooled, so they don't stir" {
  expect stirrings(38, each(Leg.first, Leg.second)) == [false, false, false]
}

// On voyage 46, the hill in front covers summit 1 by under 3 m.
test "an island whose sketch hides summit 1 stays cool" {
  (number, leg) = each((16, Leg.third), (46, Leg.third), (7, Leg.fourth), (2, Leg.fifth))
  expect stirrings(u32(number), leg) == [false, false, false]
}

test "an island stirs even if summit 1's own hill covers its top by more than 8 m" {
  (number, leg) = each((u32(820), Leg.fourth), (u32(20270216), Leg.fifth))
  puzzle = puzzle_for(number, leg)
  expect not suits_first_two_islands(puzzle.island, puzzle.answer)
  expect stirrings(number, leg) == [false, false, true]
}

test "it's the spot that keeps an island cool, and the same one would stir for another" {
  expect stirs(:third, 2, puzzle_for(16, :third).island, spot_at(170))
}

import codec
import sha256
import ./shapes { spot_at }
import ./sighting { left_to_right }
import ./skyline { skyline_from }
import ./terrain { Node, reach }
import ./waters { Spot }

test "a voyage's number gives the same puzzle each time, and each leg a new island" {
  puzzle = puzzle_for(7, :second)
  expect puzzle_for(7, :second) == puzzle
  expect puzzle_for(7, :third).island.summits != puzzle.island.summits
  expect puzzle_for(8, :second).island.summits != puzzle.island.summits
}

test "the islands gain summits as a voyage goes on" {
  expect Leg.all.map(leg => puzzle_for(7, leg).island.summits.size) == [3, 4, 4, 5, 6]
}

test "a voyage's islands have different names" (number: VoyageNumber) {
  expect Set.of(Leg.all.map(leg => island_name(number, leg))).size == 5
}

test "no sampled spot a kilometer from a real answer shares 85% of its silhouette" {
  puzzle = puzzle_for(11, each(Leg.first, Leg.third, Leg.fifth))
  sketch = skyline_from(puzzle.island.terrain, puzzle.answer)
  for bearing in 0..3600 by 50 {
    for range in [2700, 3000, 3300] {
      other = Spot { bearing, range }
      if (other.point() - puzzle.answer.point()).length() < 1000.0 { continue }
      var differing = 0, whole = 0
      for i, rise in skyline_from(puzzle.island.terrain, other) {
        differing += (Int(rise) - Int(sketch[i])).abs()
        whole += max(rise, sketch[i])
      }

      expect differing * 100 > whole * 15
    }
  }
}

test "a steaming island whose first fair spot hides summit 1 is sketched from another" {
  (number, leg) = each((55, Leg.first), (131, Leg.first), (1, Leg.second))
  puzzle = puzzle_for(u32(number), leg)
  expect not sightings_from(puzzle.island, puzzle.answer)[0].is_hidden()
}

test "a steaming island isn't sketched from where another peak only just covers summit 1" {
  (number, leg, spot) = each(
    (1756, Leg.second, spot_at(270, range: 3300)),
    (1130, Leg.first, spot_at(130, range: 2700)),
  )
  puzzle = puzzle_for(u32(number), leg)
  expect puzzle.answer != spot and sightings_from(puzzle.island, spot)[0].is_hidden()
}

test "a cooled island may hide summit 1" {
  puzzle = puzzle_for(16, :third)
  expect puzzle.answer == spot_at(350, range: 3300)
  expect left_to_right(sightings_from(puzzle.island, puzzle.answer)) == "2, 3, 4 (1 is hidden)"
}

test "an island that has no fair spot is dropped, and another is raised" {
  (number, leg) = each((970, Leg.first), (1381, Leg.first), (3046, Leg.second))
  expect first_fair_puzzle(u32(number), leg, 1) is none
  expect first_fair_puzzle(u32(number), leg, 2) == puzzle_for(u32(number), leg)
}

test "a voyage that runs out of tries gets a spare island, on any leg" {
  leg = each(Leg.all)
  expect puzzle_for(970, leg, eruptions: 0) == puzzle_for(spare_voyage, leg)
}

fn heights_and_spot(number: VoyageNumber, leg: Leg) -> Text {
  puzzle = puzzle_for(number, leg)
  heights = puzzle.island.summits.map(summit => "{summit.height}").join(", ")
  "{heights} from {puzzle.answer.bearing / 10}° at {puzzle.answer.range} m"
}

// People have shared links to these puzzles, so they mustn't change.
test heights_and_spot {
  1, :first     => "923, 729, 549 from 350° at 3300 m"
  7, :first     => "902, 719, 502 from 65° at 2700 m"
  7, :second    => "862, 763, 605, 541 from 120° at 3300 m"
  7, :fourth    => "868, 752, 723, 605, 472 from 300° at 2700 m"
  16, :first    => "902, 681, 509 from 210° at 2700 m"
  16, :second   => "926, 780, 573, 505 from 80° at 2700 m"
  17, :first    => "857, 729, 515 from 45° at 3000 m"
  21, :second   => "862, 729, 603, 526 from 15° at 3000 m"
  38, :first    => "872, 739, 542 from 215° at 3000 m"
  55, :second   => "905, 746, 639, 477 from 90° at 3000 m"
  55, :third    => "847, 781, 593, 498 from 150° at 2700 m"
  55, :fifth    => "835, 770, 754, 608, 570, 447 from 265° at 2700 m"
  59, :second   => "928, 729, 665, 453 from 95° at 3000 m"
  72, :fourth   => "901, 760, 655, 601, 470 from 125° at 2700 m"
  131, :second  => "895, 790, 581, 536 from 295° at 3300 m"
  219, :first   => "891, 743, 498 from 180° at 2700 m"
  476, :second  => "847, 760, 674, 524 from 195° at 2700 m"
  731, :second  => "836, 781, 630, 462 from 285° at 3000 m"
  970, :first   => "921, 673, 529 from 330° at 2700 m"
  1381, :first  => "855, 685, 579 from 0° at 2700 m"
  1756, :second => "910, 740, 604, 526 from 30° at 2700 m"
  3046, :second => "931, 782, 662, 478 from 120° at 2700 m"
}

// Stands for the spot and every height of the grid, on all five islands of a voyage.
fn fingerprint(number: VoyageNumber) -> Text {
  var hash = sha256.Sha256()
  for leg in Leg.all {
    puzzle = puzzle_for(number, leg)
    hash.add("{puzzle.answer.bearing} {puzzle.answer.range}")
    for north in -reach..=reach {
      for east in -reach..=reach {
        hash.add(" {puzzle.island.terrain.height(Node { east, north })}")
      }
    }
  }

  codec.hex(hash.digest()[..8])
}

test fingerprint {
  0             => "00b8a07ff49d437e"
  38            => "dcec00dcb72b60b2"
  20_270_108    => "b809c66bff4cab48"
  4_294_967_295 => "36fb5a8a3b659a5a"
}

// Chooses where an island is sketched from, so that the sketch has only one answer.
import ./island { Island }
import ./skyline { Rise, likeness, skyline_from }
import ./terrain { Terrain }
import ./waters { Spot }

// Two spots are distant if they're at least this many meters apart.
const distant = 1000

// Two skylines look nearly identical if they overlap by at least this percentage.
const nearly_identical = 85

// The game samples every fifth degree, at three distances from the island.
pub const sampled_spots: List<Spot> =
  List.filled_by(216, i => { Spot { bearing: i / 3 * 50, range: 2700 + i % 3 * 300 } })

// The limits are written out, so that a slip in a constant can't change the claims too.
spec fn has_distant_twin(terrain: Terrain, spot: Spot) -> Bool {
  any other in sampled_spots {
    spot.meters_to(other) >= 1000
      and likeness(skyline_from(terrain, spot), skyline_from(terrain, other)) >= 85
  }
}

pub type Puzzle { pub readonly island: Island, pub readonly answer: Spot }
  claim not has_distant_twin(@island.terrain, @answer)
  // Whatever the thresholds, nobody is marked a kilometer wrong at a sampled spot that has the very
  // skyline that they were shown.
  claim every guess in sampled_spots {
    @answer.meters_to(guess) < 1000
      or skyline_from(@island.terrain, guess) != skyline_from(@island.terrain, @answer)
  }

// Takes the first candidate that no distant spot could be mistaken for.
pub fn Puzzle.choose(take island: Island, candidates: [Spot]) -> Puzzle? {
  claim (result is none) == every spot in candidates { has_distant_twin(island.terrain, spot) }
  claim if result is some(puzzle) { puzzle.island == island and candidates.has(puzzle.answer) }

  survey = sampled_spots.map(spot => skyline_from(island.terrain, spot))
  for answer in candidates {
    if not is_ambiguous(island.terrain, answer, survey) { return Puzzle { island, answer } }
  }

  none
}

// `survey` has the skyline from each sampled spot, so that those are traced only once.
fn is_ambiguous(terrain: Terrain, spot: Spot, survey: [List<Rise>]) -> Bool {
  proved require survey.size == sampled_spots.size
  proved require every i, other in sampled_spots { survey[i] == skyline_from(terrain, other) }
  claim result == has_distant_twin(terrain, spot)

  sketch = skyline_from(terrain, spot)
  var has_twin = false
  for i, other in sampled_spots {
    if spot.meters_to(other) >= distant and likeness(sketch, survey[i]) >= nearly_identical {
      has_twin = true
    }
  }

  has_twin
}

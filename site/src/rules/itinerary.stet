// The islands of a voyage. They follow from its number, so friends can sail the same one.
import random
import ./eruption { erupt }
import ./puzzle { Puzzle, sampled_spots }
import ./sighting { is_covered, suits_first_two_islands, sightings_from }

pub type VoyageNumber = u32

pub type Light = dawn | morning | noon | sunset | dusk

// The islands get harder. Where `steams` is true, a plume marks the highest summit.
pub table Leg | cones: Int | glimpse_seconds: Int | steams: Bool | light: Light {
  first       | 3          | 10                   | true         | :dawn
  second      | 4          | 9                    | true         | :morning
  third       | 4          | 8                    | false        | :noon
  fourth      | 5          | 7                    | false        | :sunset
  fifth       | 6          | 6                    | false        | :dusk
}

pub const leg_count = 5

claim Leg.all.size == leg_count

pub fn Leg.number(self) -> Int { Int(self) + 1 }

// About one steaming island in 3,000 has no fair spot, so no voyage is likely to need this many.
const most_eruptions = 8

// A voyage that does run out borrows the island from this one, which is fair at its first try.
const spare_voyage: VoyageNumber = 7

pub fn puzzle_for(number: VoyageNumber, leg: Leg, eruptions: Size = most_eruptions) -> Puzzle {
  claim terminates
  claim erupt.calls.size <= eruptions + 1

  // If summit 1 were hidden, its plume would seem to rise from the peak in front.
  claim if leg.steams {
    any seen in sightings_from(result.island, result.answer) {
      seen.summit.number == 1
        and not seen.is_hidden()
        and not is_covered(result.island.terrain, result.answer, seen.summit)
    }
  }

  first_fair_puzzle(number, leg, eruptions)
    else first_fair_puzzle(spare_voyage, leg, 1)
    else panic("the spare voyage's islands are fair")
}

// An island that has no fair viewpoint is dropped, and another is raised.
fn first_fair_puzzle(number: VoyageNumber, leg: Leg, eruptions: Size) -> Puzzle? {
  claim erupt.calls.size <= eruptions

  var rng = random.stream(number, Int(leg))
  for _ in 0..eruptions {
    island = erupt(edit rng, leg.cones)

    // Spots are only dropped after the shuffle, since shared links depend on its order.
    var candidates = rng.sample(sampled_spots, sampled_spots.size)
    if leg.steams {
      candidates.retain(spot => suits_first_two_islands(island, spot))
    }

    if Puzzle.choose(island, candidates) is some(puzzle) { return puzzle }
  }

  none
}

const first_names: List<Text> = [
  "Cinder", "Ember", "Pumice", "Basalt", "Petrel", "Fulmar", "Sulfur", "Obsidian", "Gannet",
  "Kettle", "Anvil", "Tern", "Brimstone", "Skua", "Lantern", "Bellows",
]

const last_names: List<Text> = ["Island", "Isle", "Rock", "Holm", "Skerry"]

// No two islands of a voyage share a name.
pub fn island_name(number: VoyageNumber, leg: Leg) -> Text {
  var rng = random.stream(number, leg_count)
  first = rng.sample(first_names, leg_count)
  last = rng.sample(last_names, leg_count)
  "{first[Int(leg)]} {last[Int(leg)]}"
}

// Where each numbered summit appears in a view, and whether it can be seen.
import ./island { Island, Summit }
import ./sight { Ray, across_of }
import ./terrain { Terrain }
import ./waters { Spot }

// A summit counts as seen unless this many meters above it are covered too. Otherwise the rocks
// just in front of its own top could hide it.
const clearance = 8.0

// `blocked_at` is the distance to the crest that hides the summit, if one does.
pub data Sighting { summit: Summit, across: F64, rise: F64, blocked_at: F64? }

pub fn Sighting.is_hidden(self) -> Bool { @blocked_at is not none }

pub fn sightings_from(island: Island, spot: Spot) -> List<Sighting> {
  // Wherever the boat is, every summit is there with the number that the island gave it.
  claim result.size == island.summits.size
  claim every i, seen in result {
    seen.summit == island.summits[i] and seen.summit.number == i + 1
  }

  island.summits.map(summit => sight_of(island.terrain, spot, summit))
}

pub fn shows_highest_summit(island: Island, spot: Spot) -> Bool {
  island.summits.first() is some(summit) and not sight_of(island.terrain, spot, summit).is_hidden()
}

fn sight_of(terrain: Terrain, spot: Spot, summit: Summit) -> Sighting {
  toward = summit.node.point() - spot.point()
  distance = toward.length()
  crest = Ray { eye: spot.point(), heading: toward / distance }.crest(terrain, within: distance)
  is_hidden = (crest?.rise else 0.0) * distance > F64(summit.height) + clearance
  Sighting {
    summit,
    across: across_of(spot, summit.node.point()),
    rise: F64(summit.height) / distance,
    blocked_at: if is_hidden { crest?.distance } else { none },
  }
}

// Says which summits show, as in "2, 1, 3 (4 is hidden)".
pub fn left_to_right(sightings: [Sighting]) -> Text {
  var shown = sightings.filter(seen => not seen.is_hidden())
  shown.sort_with((a, b) => a.across < b.across)
  hidden = sightings.filter(seen => seen.is_hidden())
  match hidden.size {
    0 => numbers(shown)
    1 => "{numbers(shown)} ({numbers(hidden)} is hidden)"
    else => "{numbers(shown)} ({numbers(hidden)} are hidden)"
  }
}

fn numbers(sightings: [Sighting]) -> Text {
  sightings.map(seen => "{seen.summit.number}").join(", ")
}

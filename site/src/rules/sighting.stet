// Where each numbered summit appears in a view, and whether it can be seen.
import ./island { Island, Summit }
import ./sight { Ray, across_of }
import ./terrain { Terrain }
import ./waters { Spot }

// A summit counts as seen unless this many meters above it are covered too. Otherwise the rocks
// just in front of its own top could hide it.
const clearance = 8.0

// `blocked_at` is the distance to the crest that hides the summit, if one does.
pub data Sighting { summit: Summit, across: F64, rise: F64, blocked_at: F64? }

pub fn Sighting.is_hidden(self) -> Bool { @blocked_at is not none }

// Whether any sample of the ground that's over 350 m short of a summit looks higher than it does.
pub spec fn is_covered(terrain: Terrain, spot: Spot, summit: Summit) -> Bool {
  toward = summit.node.point() - spot.point()
  ray = Ray { eye: spot.point(), heading: toward / toward.length() }
  covers(terrain, ray, toward.length(), summit.height)
}

spec fn covers(terrain: Terrain, ray: Ray, distance: F64, height: Int) -> Bool {
  any step in 0..ray.samples().count {
    ray.rise_at(terrain, step, distance - 350.0) > F64(height) / distance
  }
}

pub fn sightings_from(island: Island, spot: Spot) -> List<Sighting> {
  // Wherever the boat is, every summit is there with the number that the island gave it.
  claim result.size == island.summits.size
  claim every i, seen in result {
    seen.summit == island.summits[i] and seen.summit.number == i + 1
  }

  claim every seen in result {
    seen.is_hidden() == is_covered(island.terrain, spot, seen.summit)
  }

  island.summits.map(summit => sight_of(island.terrain, spot, summit))
}

pub fn shows_highest_summit(island: Island, spot: Spot) -> Bool {
  island.summits.first() is some(summit) and not sight_of(island.terrain, spot, summit).is_hidden()
}

fn sight_of(terrain: Terrain, spot: Spot, summit: Summit) -> Sighting {
  proved require summit.height >= 0
  claim result.summit == summit and result.is_hidden() == is_covered(terrain, spot, summit)

  toward = summit.node.point() - spot.point()
  distance = toward.length()
  ray = Ray { eye: spot.point(), heading: toward / distance }
  Sighting {
    summit,
    across: across_of(spot, summit.node.point()),
    rise: F64(summit.height) / distance,
    blocked_at: blocked_at(terrain, ray, distance, summit.height),
  }
}

fn blocked_at(terrain: Terrain, ray: Ray, distance: F64, height: Int) -> F64? {
  proved require height >= 0 and not (distance < 0.0)
  claim (result is not none) == covers(terrain, ray, distance, height)

  crest = ray.crest(terrain, within: distance)
  spec top = F64(height) + 8.0
  prove every step in 0..ray.samples().count {
    if ray.rise_at(terrain, step, distance) * distance > top {
      crest is some(it) and it.rise * distance > top
    }
  } by {
    a_higher_crest_covers_more(
      crest?.rise else 0.0,
      ray.rise_at(terrain, step, distance),
      distance,
      top,
    )
  }

  highest = try crest
  if highest.rise * distance > F64(height) + clearance { highest.distance } else { none }
}

// Says which summits show, as in "2, 1, 3 (4 is hidden)".
pub fn left_to_right(sightings: [Sighting]) -> Text {
  var shown = sightings.filter(seen => not seen.is_hidden())
  shown.sort_with((a, b) => a.across < b.across)
  hidden = sightings.filter(seen => seen.is_hidden())
  match hidden.size {
    0 => numbers(shown)
    1 => "{numbers(shown)} ({numbers(hidden)} is hidden)"
    else => "{numbers(shown)} ({numbers(hidden)} are hidden)"
  }
}

fn numbers(sightings: [Sighting]) -> Text {
  sightings.map(seen => "{seen.summit.number}").join(", ")
}

proof fn a_higher_crest_covers_more(crest: F64, other: F64, distance: F64, top: F64) {
  require crest >= 0.0, not (distance < 0.0), top > 0.0
  claim if not (other > crest) and other * distance > top { crest * distance > top and crest > 0.0 }
}

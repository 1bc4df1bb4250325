// Where each numbered summit appears in a view, and whether it can be seen.
import ./island { Island, Summit }
import ./sight { Ray, across_of }
import ./terrain { Terrain }
import ./waters { Spot }

// The ground within this many meters of a summit is its own hill. From sea level that often covers
// the very top, but the hill is in plain view.
const own_hill = 350.0

// The first two islands are only sketched from where summit 1's own hill covers its top by at most
// this many meters. Shared links depend on this limit.
const deepest_cover = 8.0

// `blocked_at` is the distance to the crest that hides the summit, if one does.
pub data Sighting { summit: Summit, across: F64, rise: F64, blocked_at: F64? }

pub fn Sighting.is_hidden(self) -> Bool { @blocked_at is not none }

// Whether any sample of land that's over 350 m short of a summit looks higher than it does.
pub spec fn is_covered(terrain: Terrain, spot: Spot, summit: Summit) -> Bool {
  toward = summit.node.point() - spot.point()
  ray = Ray { eye: spot.point(), heading: toward / toward.length() }
  covers(terrain, ray, toward.length(), summit.height)
}

spec fn covers(terrain: Terrain, ray: Ray, distance: F64, height: Int) -> Bool {
  any step in 0..ray.samples().count {
    rise = ray.rise_at(terrain, step, distance - 350.0)
    rise > 0.0 and rise > F64(height) / distance
  }
}

pub fn sightings_from(island: Island, spot: Spot) -> List<Sighting> {
  // Wherever the boat is, every summit is there with the number that the island gave it.
  claim result.size == island.summits.size
  claim every i, seen in result {
    seen.summit == island.summits[i] and seen.summit.number == i + 1
  }

  // A note is judged by these same places.
  claim every seen in result {
    identical(seen.across, across_of(spot, seen.summit.node.point()))
  }

  claim every seen in result {
    seen.is_hidden() == is_covered(island.terrain, spot, seen.summit)
  }

  island.summits.map(summit => sight_of(island.terrain, spot, summit))
}

// Whether a voyage's first or second island may be sketched from this spot. Those always steam, so
// summit 1 has to show almost to its top. Whether a later island steams is up to steam.stet.
pub fn suits_first_two_islands(island: Island, spot: Spot) -> Bool {
  summit = island.summits.first() else return false
  if sight_of(island.terrain, spot, summit).is_hidden() { return false }
  (ray, distance) = line_to(summit, spot)
  crest = ray.crest(island.terrain, within: distance) else return true
  crest.rise * distance <= F64(summit.height) + deepest_cover
}

// The line of sight to a summit, and how far off that is.
fn line_to(summit: Summit, spot: Spot) -> (Ray, F64) {
  toward = summit.node.point() - spot.point()
  (Ray { eye: spot.point(), heading: toward / toward.length() }, toward.length())
}

fn sight_of(terrain: Terrain, spot: Spot, summit: Summit) -> Sighting {
  claim result.summit == summit and result.is_hidden() == is_covered(terrain, spot, summit)
  claim identical(result.across, across_of(spot, summit.node.point()))

  (ray, distance) = line_to(summit, spot)
  Sighting {
    summit,
    across: across_of(spot, summit.node.point()),
    rise: F64(summit.height) / distance,
    blocked_at: blocked_at(terrain, ray, distance, summit.height),
  }
}

fn blocked_at(terrain: Terrain, ray: Ray, distance: F64, height: Int) -> F64? {
  claim (result is not none) == covers(terrain, ray, distance, height)

  crest = try ray.crest(terrain, within: distance - own_hill)
  if crest.rise > F64(height) / distance { crest.distance } else { none }
}

// Says which summits show, as in "2, 1, 3 (4 is hidden)".
pub fn left_to_right(sightings: [Sighting]) -> Text {
  var shown = sightings.filter(seen => not seen.is_hidden())
  shown.sort_with((a, b) => a.across < b.across)
  hidden = sightings.filter(seen => seen.is_hidden())
  match hidden.size {
    0 => numbers(shown)
    1 => "{numbers(shown)} ({numbers(hidden)} is hidden)"
    else => "{numbers(shown)} ({numbers(hidden)} are hidden)"
  }
}

fn numbers(sightings: [Sighting]) -> Text {
  sightings.map(seen => "{seen.summit.number}").join(", ")
}

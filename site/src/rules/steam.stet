// When a cooled island steams again.
import ./island { Island }
import ./itinerary { Leg }
import ./sighting { is_covered, sightings_from }
import ./voyage { Looks, most_looks }
import ./waters { Spot }

// A cooled island stirs for its second look. Its spot wasn't chosen to show summit 1, though, and
// if that's hidden, a plume would seem to rise from the peak in front. So then it stays cool.
pub fn stirs(leg: Leg, looks: Looks, island: Island, true_spot: Spot) -> Bool {
  // The reveal lists a summit as seen by these same sightings.
  spec is_seen = any seen in sightings_from(island, true_spot) {
    seen.summit.number == 1 and not seen.is_hidden()
  }

  claim result == (leg is :third | :fourth | :fifth and looks == 2 and is_seen)

  // Nobody pays for steam that stands on a hill in front of summit 1.
  claim if result {
    any summit in island.summits {
      summit.number == 1 and not is_covered(island.terrain, true_spot, summit)
    }
  }

  if leg.steams or looks != most_looks { return false }
  highest = sightings_from(island, true_spot).first() else return false
  not highest.is_hidden()
}

// When a cooled island steams again.
import ./island { Island }
import ./itinerary { Leg }
import ./sighting { shows_vent }
import ./voyage { Looks, most_looks }
import ./waters { Spot }

// A cooled island stirs for its second look. Its spot wasn't chosen to show summit 1, though, and
// if that's hidden, a plume would seem to rise from the peak in front. So then it stays cool.
pub fn stirs(leg: Leg, looks: Looks, island: Island, true_spot: Spot) -> Bool {
  not leg.steams and looks == most_looks and shows_vent(island, true_spot)
}

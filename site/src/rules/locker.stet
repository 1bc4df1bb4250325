// The voyages that a tab has sailed, so that the player can go back to any of them.
import json { Json }
import ./itinerary { VoyageNumber }
import ./voyage { Voyage }

// `trip` is the one that was kept last. It has a field of its own, since older pages saved just
// that.
pub type Locker { trip: Voyage? = none, others: Map<VoyageNumber, Voyage> = Map() }
pub Locker is Json

pub fn Locker.new() -> Locker { Locker {} }

pub fn Locker.find(self, number: VoyageNumber) -> Voyage? {
  if @trip?.number == number { @trip } else { @others.get(number) }
}

pub fn Locker.keep(edit self, voyage: Voyage) {
  claim every number: VoyageNumber {
    if number == voyage.number {
      @find(number) == voyage
    } else {
      @find(number) == (old self).find(number)
    }
  }

  if @trip is some(last) { @others[last.number] = last }
  _ = @others.swap_remove(voyage.number)
  @trip = voyage
}

pub fn Locker.forget(edit self, number: VoyageNumber) {
  claim @find(number) is none
  claim every other: VoyageNumber { other == number or @find(other) == (old self).find(other) }

  if @trip?.number == number { @trip = none }
  _ = @others.swap_remove(number)
}

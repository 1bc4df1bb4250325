// Keeps the voyage's number in the address, so that it can be shared, and its progress in the
// tab's storage, so that a reload doesn't lose it.
import browser
import json { Json }
import router
import storage
import ./game
import ./rules/itinerary { VoyageNumber }
import ./rules/voyage { Voyage }

data Saved { trip: Voyage? = none }
Saved is Json

live saved = storage.slot("voyage", Saved {}, area: :tab)

// The voyage that the address names.
pub live linked_voyage = parse_number(router.query("voyage") else "")

fn parse_number(text: Str) -> VoyageNumber? { u32.of(try text.to_int()) }

pub fn link_to_share() -> Text { "{window.origin}{router.url}" }

task resume {
  trip = @saved.value.trip else return
  if trip.number == @linked_voyage { game.take_up(trip) }
}

task save {
  restart on game.trip

  trip = game.trip else return
  @saved.set(Saved { trip })
  if trip.number != @linked_voyage { router.replace("?voyage={trip.number}") }
}

pub fn abandon_voyage() {
  game.return_to_practice()
  @saved.set(Saved {})
  router.replace("/")
}

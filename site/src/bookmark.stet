// Keeps the voyage's number in the address, so that it can be shared, and its progress in the
// tab's storage, so that neither a reload nor another voyage loses it.
import browser
import router
import storage
import ./game
import ./rules/itinerary { VoyageNumber }
import ./rules/locker { Locker }
import ./rules/voyage { Voyage }

// Back can wake a page that's behind what a later page in the tab has saved, so it catches up.
live saved = storage.slot("voyage", Locker(), area: :tab, on.outside_change: resume())

// The voyage that the address names.
pub live linked_voyage = parse_number(router.query("voyage") else "")

fn parse_number(text: Str) -> VoyageNumber? { u32.of(try text.to_int()) }

pub fn link_to_share() -> Text { "{window.origin}{router.url}" }

// A voyage that this tab has begun goes on from where it was.
pub fn set_sail(number: VoyageNumber) {
  game.take_up(@saved.value.find(number) else Voyage(number))
}

pub fn set_sail_anywhere() { set_sail(u32(Random.below(1_000_000))) }

// Puts the page's voyage where the tab has saved it. If it isn't saved, a later page has left it.
fn resume() {
  number = game.trip?.number else @linked_voyage else return
  kept = @saved.value.find(number)
  if kept == game.trip { return }
  if kept is some(trip) { game.take_up(trip) } else { game.return_to_practice() }
}

task resume_on_load { resume() }

task save {
  restart on game.trip

  trip = game.trip else return
  @saved.change(it => it.keep(trip))
  if trip.number != @linked_voyage { router.replace("?voyage={trip.number}") }
}

pub fn abandon_voyage() {
  number = game.trip?.number else return
  game.return_to_practice()
  @saved.change(it => it.forget(number))
  router.replace("?")
}

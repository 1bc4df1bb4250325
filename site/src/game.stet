// What the page knows, and all the ways that it can change.
import ./frames { each_frame, is_motion_reduced }
import ./rules/itinerary { Leg, VoyageNumber, puzzle_for }
import ./rules/sighting { Sighting, sightings_from }
import ./rules/voyage { Fix, Voyage }
import ./rules/waters { Spot }

// The island that the page opens on, for practice.
const practice_island = IslandId { voyage: 21, leg: :second }

// From the south, left and right are the same in the view as on the chart.
const south = Spot { bearing: 1800, range: 3000 }

// The practice boat turns a tenth of a degree in this many milliseconds.
const cruise_pace = 16.0

pub data IslandId { voyage: VoyageNumber, leg: Leg }

pub type Stage = practice | waiting | guessing | revealed(Fix)

pub var trip: Voyage? = none
pub var boat: Spot? = south
var is_cruising = not is_motion_reduced()

// While the fog is open, the milliseconds until it has closed again.
pub var glimpse_left: F64? = none

pub live stage = stage_of(@trip)

pub live island_id =
  @trip.map(it => IslandId { voyage: it.number, leg: it.leg() }) else practice_island

pub live puzzle = puzzle_for(@island_id.voyage, @island_id.leg)
pub live glimpse_length = F64(@island_id.leg.glimpse_seconds * 1000)

// Until the guess is in, the view mustn't follow the boat or number its summits.
pub live is_exploring = @stage is :practice | :revealed(_)
pub live eye: Spot? = if @is_exploring { @boat } else { @glimpse_left.map(_ => @puzzle.answer) }

pub live sightings: List<Sighting> = if @is_exploring and @boat is some(boat) {
  sightings_from(@puzzle.island, boat)
} else {
  []
}

fn stage_of(current: Voyage?) -> Stage {
  under_way = current else return :practice
  if under_way.is_revealed and under_way.log.last() is some(fix) { return :revealed(fix) }
  if under_way.is_guessing() { :guessing } else { :waiting }
}

pub fn set_sail(number: VoyageNumber) {
  @trip = Voyage(number)
  clear_the_deck()
}

pub fn sail_on() {
  if edit @trip is some(trip) and trip.sail_on() { clear_the_deck() }
}

fn clear_the_deck() {
  @is_cruising = false
  @glimpse_left = none
  @boat = none
}

pub fn look() {
  if @glimpse_left is not none { return }
  if edit @trip is some(trip) and trip.look() { @glimpse_left = @glimpse_length }
}

task close_the_fog {
  run while @glimpse_left is not none

  await each_frame(@glimpse_length, elapsed => @glimpse_left = @glimpse_length - elapsed)
  @glimpse_left = none
}

pub fn drop_anchor() {
  guess = @boat else return
  answer = @puzzle.answer
  if edit @trip is some(trip) and trip.anchor(guess, answer) { @glimpse_left = none }
}

pub fn steer_to(spot: Spot) {
  if @stage == :waiting { return }
  @is_cruising = false
  @boat = spot
}

// If the boat hasn't been placed yet, the first nudge launches it.
pub fn nudge(clockwise: Int = 0, outward: Int = 0) {
  steer_to(@boat?.moved(clockwise: clockwise, outward: outward) else south)
}

// The boat circles the practice island until someone takes the helm.
task cruise {
  run while @is_cruising

  await each_frame(F64.infinity(), elapsed => {
    @boat = south.moved(clockwise: (elapsed / cruise_pace).to_int_clamped())
  })
}

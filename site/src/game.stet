// What the page knows, and all the ways that it can change.
import ./frames { each_frame, is_motion_reduced }
import ./rules/itinerary { Leg, VoyageNumber, puzzle_for }
import ./rules/sighting { sightings_from }
import ./rules/waters { Spot }

// The island that the page opens on, for practice.
const practice_island = IslandId { voyage: 3, leg: :second }

// From the south, left and right are the same in the view as on the chart.
const south = Spot { bearing: 1800, range: 3000 }

// The practice boat turns a tenth of a degree in this many milliseconds.
const cruise_pace = 16.0

pub data IslandId { voyage: VoyageNumber, leg: Leg }

pub var boat = south
var is_cruising = not is_motion_reduced()

pub live island_id = practice_island
pub live puzzle = puzzle_for(@island_id.voyage, @island_id.leg)
pub live sightings = sightings_from(@puzzle.island, @boat)

pub fn steer_to(spot: Spot) {
  @is_cruising = false
  @boat = spot
}

pub fn nudge(clockwise: Int = 0, outward: Int = 0) {
  steer_to(@boat.moved(clockwise: clockwise, outward: outward))
}

// The boat circles the practice island until someone takes the helm.
task cruise {
  run while @is_cruising

  await each_frame(F64.infinity(), elapsed => {
    @boat = south.moved(clockwise: (elapsed / cruise_pace).to_int_clamped())
  })
}

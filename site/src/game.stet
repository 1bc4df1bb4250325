// What the page knows, and all the ways that it can change.
import ./rules/itinerary { Leg, VoyageNumber, puzzle_for }

// The island that the page opens on, for practice.
const practice_island = IslandId { voyage: 3, leg: :second }

pub data IslandId { voyage: VoyageNumber, leg: Leg }

pub live island_id = practice_island
pub live puzzle = puzzle_for(@island_id.voyage, @island_id.leg)
pub live boat = @puzzle.answer

// What the page knows, and all the ways that it can change.
import ./frames { each_frame, eased, is_motion_reduced }
import ./rules/clue_choice { clue_for }
import ./rules/clue_spec { Clue }
import ./rules/itinerary { Leg, VoyageNumber, puzzle_for }
import ./rules/note { Note }
import ./rules/notes { Notes }
import ./rules/sighting { Sighting, sightings_from }
import ./rules/steam { stirs }
import ./rules/voyage { Fix, Voyage }
import ./rules/waters { Progress, Spot, along, arrived }

// The island that the page opens on, for practice.
const practice_island = IslandId { voyage: 21, leg: :second }

// From the south, left and right are the same in the view as on the chart.
const south = Spot { bearing: 1800, range: 3000 }

// The practice boat turns a tenth of a degree in this many milliseconds.
const cruise_pace = 16.0

// The boat waits at the guess for this long, so that the player can take in the view from there.
const pause_at_guess = 1.2s

pub data IslandId { voyage: VoyageNumber, leg: Leg }

pub type Stage = practice | waiting | guessing | revealed(Fix)

pub var trip: Voyage? = none
pub var boat: Spot? = south
var is_cruising = not is_motion_reduced()

// A voyage keeps its own notes, but these aren't saved.
var practice_notes = Notes()

// An earlier island that the player has gone back to, from the logbook.
var revisited: Leg? = none

// While the fog is open, the milliseconds until it has closed again.
pub var glimpse_left: F64? = none

// How far the boat has sailed from the guess toward the true spot.
pub var progress: Progress = 0

pub live island_id = match @trip {
  some(trip) => IslandId { voyage: trip.number, leg: @revisited else trip.leg() }
  none => practice_island
}

pub live stage: Stage = match @trip {
  some(trip) if trip.log.get(Int(@island_id.leg)) is some(fix) => :revealed(fix)
  some(trip) => if trip.is_guessing() { :guessing } else { :waiting }
  none => :practice
}

pub live puzzle = puzzle_for(@island_id.voyage, @island_id.leg)
pub live glimpse_length = F64(@island_id.leg.glimpse_seconds * 1000)

// From its first glimpse on, an island keeps its spot, even if a newer page would choose another.
pub live true_spot: Spot = @trip?.true_spot(@island_id.leg) else @puzzle.answer

live looks = @trip?.looks_at(@island_id.leg) else 0
pub live has_stirred = stirs(@island_id.leg, @looks, @puzzle.island, @true_spot)
pub live is_steaming = @island_id.leg.steams or @has_stirred

// Until the guess is in, the view mustn't follow the boat or number its summits.
pub live is_exploring = @stage is :practice | :revealed(_)
pub live eye: Spot? = if @is_exploring { @boat } else { @glimpse_left.map(_ => @true_spot) }

pub live sightings: List<Sighting> = if @is_exploring and @boat is some(boat) {
  sightings_from(@puzzle.island, boat)
} else {
  []
}

// The reveal's words and the chart's red line both tell of this one clue.
pub live clue: Clue? = if @stage is :revealed(fix) { clue_for(@puzzle.island, fix) } else { none }

pub live can_note = @stage is :practice | :guessing
pub live notes: Notes = @trip?.notes_on(@island_id.leg) else @practice_notes

// A glimpse is from the spot that the voyage has kept, and a reveal ends at that same one.
tested claim if @glimpse_left is not none {
  @stage == :guessing and @eye is some(eye) and @trip?.true_spot(@island_id.leg) == eye
}

tested claim if @stage is :revealed(fix) { @true_spot == fix.answer }

// Until the guess is in, the view is only ever a glimpse, and has no numbers.
tested claim if @stage is :waiting | :guessing {
  @sightings.is_empty() and (@eye is none or @glimpse_left is not none)
}

// Until its own second look, a cooled island has no steam.
tested claim if @is_steaming and not @island_id.leg.steams {
  if @stage is :revealed(fix) { fix.looks == 2 } else { @stage == :guessing and @trip?.looks == 2 }
}

pub fn take_up(take voyage: Voyage) {
  @trip = voyage
  clear_the_deck()
  if @stage is :revealed(_) { sail_the_passage() }
}

pub fn return_to_practice() {
  @trip = none
  clear_the_deck()
  @boat = south
}

pub fn sail_on() {
  if edit @trip is some(trip) and trip.sail_on() { clear_the_deck() }
}

pub fn revisit(leg: Leg) {
  if @trip?.is_over() != true { return }
  @revisited = leg
  sail_the_passage()
}

fn clear_the_deck() {
  stop_the_boat()
  @revisited = none
  @glimpse_left = none
  @boat = none
  @practice_notes = Notes()
}

fn stop_the_boat() {
  @is_cruising = false
  sail_the_passage.stop()
}

pub fn look() {
  if @glimpse_left is not none { return }
  offered = @puzzle.answer
  if edit @trip is some(trip) and trip.look(offered) { @glimpse_left = @glimpse_length }
}

task close_the_fog {
  run while @glimpse_left is not none

  await each_frame(@glimpse_length, elapsed => @glimpse_left = @glimpse_length - elapsed)
  @glimpse_left = none
}

// Returns false if there's no room for it.
pub fn make_note(note: Note) -> Bool {
  var changed = @notes
  if not changed.add(note) { return false }
  keep_notes(changed)
  true
}

pub fn remove_note(note: Note) {
  var changed = @notes
  changed.remove(note)
  keep_notes(changed)
}

fn keep_notes(take changed: Notes) {
  if edit @trip is some(trip) { trip.set_notes(changed) } else { @practice_notes = changed }
}

pub fn drop_anchor() {
  guess = @boat else return
  offered = @puzzle.answer
  if edit @trip is some(trip) and trip.anchor(guess, offered) {
    @glimpse_left = none
    sail_the_passage()
  }
}

pub action sail_the_passage() {
  restart if running

  :revealed(fix) = @stage else return
  duration = 1500.0 + F64(fix.meters_off())
  move_along(0)
  await sleep(pause_at_guess)
  await each_frame(duration, elapsed => {
    move_along((eased(elapsed / duration) * F64(arrived)).to_int_clamped(0, arrived))
  })
}

pub fn scrub_to(reached: Progress) {
  stop_the_boat()
  move_along(reached)
}

fn move_along(reached: Progress) {
  :revealed(fix) = @stage else return
  @progress = reached
  @boat = along(fix.guess, fix.answer, reached)
}

pub fn steer_to(spot: Spot) {
  if @stage == :waiting { return }
  stop_the_boat()
  @boat = spot
}

// If the boat hasn't been placed yet, the first nudge launches it.
pub fn nudge(clockwise: Int = 0, outward: Int = 0) {
  steer_to(@boat?.moved(clockwise: clockwise, outward: outward) else south)
}

// The boat circles the practice island until someone takes the helm.
task cruise {
  run while @is_cruising

  await each_frame(F64.infinity(), elapsed => {
    @boat = south.moved(clockwise: (elapsed / cruise_pace).to_int_clamped())
  })
}

// Plain models of a view: its skyline, the notes that it bears out, and what can truly be said of
// two views, whichever clue the game prefers. They repeat the game's work on purpose.
import vectors { vec2 }
import ./island { Island, Summit }
import ./note { Note }
import ./sighting { sightings_from }
import ./skyline { skyline_from }
import ./terrain { Terrain }
import ./voyage { Fix }
import ./waters { Spot }

// A gap between two summits can't be noticed under this many degrees, a hundredth of the view.
const slight = 1.1

// `aside` is in degrees to the right of straight ahead.
data Look { aside: F64, tallness: F64, shows: Bool }

fn looks_from(island: Island, spot: Spot) -> List<Look> {
  sightings_from(island, spot).map(seen => look_at(seen.summit, spot, not seen.is_hidden()))
}

fn look_at(summit: Summit, spot: Spot, shows: Bool) -> Look {
  toward = summit.node.point() - spot.point()
  turned = toward.x.atan2(toward.y).to_degrees() - F64(spot.bearing) / 10.0
  tallness = F64(summit.height) / toward.length()
  Look { aside: turned.floor_mod(360.0) - 180.0, tallness, shows }
}

// The height of the skyline above the horizon, in widths of the view. This shares nothing with the
// game's skyline but the grid.
pub fn modeled_skyline(terrain: Terrain, spot: Spot, across: F64) -> F64 {
  bearing = (F64(spot.bearing) / 10.0).to_radians()
  gaze = bearing + (180.0 + (across - 0.5) * 110.0).to_radians()
  eye = vec2(bearing.sin(), bearing.cos()) * F64(spot.range)
  var steepest = 0.0
  for meters in 1..6000 {
    height = terrain.height_at(eye + vec2(gaze.sin(), gaze.cos()) * F64(meters))
    steepest = max(steepest, height / F64(meters))
  }

  0.68 * steepest
}

// Whether the view from a spot is as a note says.
pub fn bears_out(spot: Spot, note: Note) -> Bool {
  (subject, other) = (look_at(note.subject, spot, true), look_at(note.other, spot, true))
  if note.relation == :left_of { return subject.aside < other.aside }
  distances = [note.subject, note.other].map(it => (it.node.point() - spot.point()).length())
  (subject.aside - other.aside).abs() <= 3.0 and distances[0] < distances[1]
}

// How each clue that's true would begin.
pub fn true_clues(island: Island, fix: Fix) -> List<Text> {
  (sketch, guess) = (looks_from(island, fix.answer), looks_from(island, fix.guess))
  var clues = List<Text>()
  for i in 0..sketch.size {
    clues += of_one_summit(i + 1, sketch[i], guess[i]) + of_its_place(i + 1, sketch[i], guess[i])
    for j in 0..sketch.size {
      if not [sketch[i], sketch[j], guess[i], guess[j]].all(look => look.shows) { continue }
      gaps = (sketch[j].aside - sketch[i].aside, guess[j].aside - guess[i].aside)
      clues += of_two_summits(island.summits[i], island.summits[j], gaps, fix)
    }
  }

  if clues.is_empty() {
    clues.push("The summits stand much the same from both spots")
  }

  if fix.meters_off() <= 150 { clues.push("You read the rings like a surveyor.") }
  clues + of_the_size(island, fix)
}

fn of_one_summit(number: Int, sketch: Look, guess: Look) -> List<Text> {
  than = "in the sketch than from your guess, so the sailor was"
  match (sketch.shows, guess.shows) {
    (false, true) => ["In the sketch, nearer ground hides summit {number}."]
    (true, false) => ["Summit {number} can be seen in the sketch."]
    (true, true) if sketch.tallness >= 1.1 * guess.tallness => [
      "Summit {number} looks taller {than} nearer",
    ]
    (true, true) if guess.tallness >= 1.1 * sketch.tallness => [
      "Summit {number} looks lower {than} farther",
    ]
    else => []
  }
}

fn of_its_place(number: Int, sketch: Look, guess: Look) -> List<Text> {
  if not sketch.shows or not guess.shows { return [] }
  if sketch.aside <= guess.aside - 2.0 {
    return ["Summit {number} stands farther left in the sketch"]
  }

  if sketch.aside >= guess.aside + 2.0 {
    return ["Summit {number} stands farther right in the sketch"]
  }

  []
}

// Each gap is how many degrees summit b is to the right of summit a. A clue about a gap is given
// whole, so that its advice is checked too.
fn of_two_summits(a: Summit, b: Summit, gaps: (F64, F64), fix: Fix) -> List<Text> {
  (sketched_gap, guessed_gap) = gaps
  var clues = List<Text>()
  if sketched_gap > slight and guessed_gap < -slight {
    clues.push(
      "In the sketch, summit {a.number} is left of {b.number}. From your guess it's on the right"
    )
  }

  wider = sketched_gap.abs() - guessed_gap.abs()
  if wider.abs() <= slight { return clues }

  how = if wider > 0.0 { "farther apart" } else { "closer together" }
  opening = "Summits {a.number} and {b.number} are {how} in the sketch than from your guess"
  (sailor, player) = (offing(fix.answer, a, b), offing(fix.guess, a, b))
  if (sailor.from_line - player.from_line) * wider > 1e-6 {
    clues.push("{opening}. A gap closes as you near the line through them.")
  } else if wider > 0.0 and sailor.from_pair < player.from_pair {
    clues.push("{opening}, so the sailor was nearer to the pair.")
  } else if wider < 0.0 and sailor.from_pair > player.from_pair {
    clues.push("{opening}, so the sailor was farther from the pair.")
  }

  clues
}

// The meters from a spot to the line through two summits, and to the point midway between them.
data Offing { from_line: F64, from_pair: F64 }

fn offing(spot: Spot, a: Summit, b: Summit) -> Offing {
  middle = a.node.point().mix(b.node.point(), 0.5)
  along = (b.node.point() - middle).normalize_or_zero()
  foot = middle + along * (spot.point() - middle).dot(along)
  Offing { from_line: (spot.point() - foot).length(), from_pair: (spot.point() - middle).length() }
}

fn of_the_size(island: Island, fix: Fix) -> List<Text> {
  // The right side is within 15° of the true bearing.
  if 150 < (fix.guess.bearing - fix.answer.bearing).abs() < 3450 { return [] }
  areas =
    [fix.answer, fix.guess].map(spot => skyline_from(island.terrain, spot).sum(rise => Int(rise)))
  size = if areas[0] > areas[1] { "looms larger" } else { "is smaller" }
  place = if fix.answer.range < fix.guess.range { "closer in" } else { "farther out" }
  ["You had the right side, but the island {size} in the sketch, so the sailor was {place}."]
}

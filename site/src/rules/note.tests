import random
import ./eruption { erupt }
import ./fixtures { every_note, note_on }
import ./itinerary { puzzle_for }
import ./shapes { spot_at }
import ./sighting { sightings_from }
import ./terrain { Node }
import ./truths { bears_out }

// The places are in meters east and north of the middle.
fn note_between(subject: (Int, Int), relation: Relation, other: (Int, Int)) -> Note {
  Note { subject: summit_at(2, subject), relation, other: summit_at(1, other) }
}

fn summit_at(number: Int, place: (Int, Int)) -> Summit {
  Summit { number, node: Node { east: place.0 / 25, north: place.1 / 25 }, height: 500 }
}

test "the western summit is on the left from the south, and not from the north" {
  note = note_between((-600, 0), :left_of, (600, 0))
  expect note.words() == "2 left of 1"
  expect note.is_true_from(spot_at(180)) and not note.is_true_from(spot_at(0))
}

test "of two summits that are exactly in line, neither is left, and the nearer is in front" {
  (degrees, near, far) = each(
    (0, (0, 600), (0, -500)),
    (45, (500, 500), (-300, -300)),
    (90, (1000, 200), (-1000, 400)),
    (135, (700, -700), (25, -25)),
    (180, (300, -1000), (600, 1000)),
    (225, (-900, -900), (425, 425)),
    (270, (-1500, -75), (0, -150)),
  )
  spot = spot_at(degrees)
  expect not note_between(near, :left_of, far).is_true_from(spot)
  expect not note_between(far, :left_of, near).is_true_from(spot)
  expect note_between(near, :in_front_of, far).is_true_from(spot)
  expect not note_between(far, :in_front_of, near).is_true_from(spot)
}

test "a summit that's 2.999° to one side is in front, and one that's 3.001° isn't" {
  note = note_between((each(-125, 125), -500), :in_front_of, (0, 500))
  expect note.is_true_from(spot_at(180, range: 2886))
  expect not note.is_true_from(spot_at(180, range: 2884))
}

test "of two summits that are equally far, neither is in front" {
  west = (-125, 1900)
  east = (125, 1900)
  for range in 2900..=3400 {
    expect not note_between(west, :in_front_of, east).is_true_from(spot_at(180, range: range))
    expect not note_between(east, :in_front_of, west).is_true_from(spot_at(180, range: range))
  }
}

test "a hidden summit counts where it stands" {
  puzzle = puzzle_for(38, :first)
  expect sightings_from(puzzle.island, puzzle.answer)[2].is_hidden()
  expect note_on(puzzle.island, "3 left of 2").is_true_from(puzzle.answer)
}

test "a verdict names the summits that the sketch hid, in the note's order" {
  puzzle = puzzle_for(7, :fifth)
  verdict = each(
    "2 left of 1: true",
    "1 in front of 4: false",
    "6 left of 2: false (6 was hidden)",
    "2 left of 6: true (6 was hidden)",
    "5 left of 3: true (5 and 3 were hidden)",
    "3 left of 5: false (3 and 5 were hidden)",
  )
  note = note_on(puzzle.island, verdict.cut(':').0)
  expect note.verdict(puzzle.island, puzzle.answer) == verdict
}

test "a note is true just where a plain model of the view bears it out" {
  seed = each(0..4)
  var rng = random.new(seed)
  island = erupt(edit rng, 3 + seed)
  for note in every_note(island) {
    for degrees in 0..360 {
      spot = Spot { bearing: degrees * 10 + rng.below(10), range: 2600 + rng.below(801) }
      expect note.is_true_from(spot) == bears_out(spot, note)
    }
  }
}

import random
import ./clue_words { words_for }
import ./eruption { erupt }
import ./itinerary { Leg, VoyageNumber, puzzle_for }
import ./shapes { Cone, island_of, spot_at, twin_peaks }
import ./sighting { sightings_from }
import ./truths { true_clues }
import ./waters { Spot }

// The words of the clue that a guess gets.
fn told(island: Island, fix: Fix) -> Text { words_for(clue_for(island, fix)) }

fn told_on_peaks(guess: Spot, answer: Spot) -> Text {
  told(twin_peaks(), Fix { guess, answer, looks: 1 })
}

expect told_on_peaks(spot_at(181), spot_at(180)) == "You read the rings like a surveyor."

test "a guess on the right bearing is told about the island's size" {
  expect told_on_peaks(spot_at(180, range: 3400), spot_at(180)).ends_with("closer in.")
  expect told_on_peaks(spot_at(180, range: 2600), spot_at(180)).ends_with("farther out.")
}

test "a guess on the far side is told about the summits' order" {
  expect told_on_peaks(spot_at(0), spot_at(180))
    .starts_with("In the sketch, summit 1 is left of 2.")
  expect told_on_peaks(spot_at(180), spot_at(0))
    .starts_with("In the sketch, summit 2 is left of 1.")
}

test "a summit that shows in only one of the views is pointed out" {
  expect told_on_peaks(spot_at(200), spot_at(270))
    .starts_with("In the sketch, nearer ground hides summit 2.")
  expect told_on_peaks(spot_at(270), spot_at(200))
    .starts_with("Summit 2 can be seen in the sketch.")
}

// From this guess, summit 1 is the nearest peak and fills the middle of the view.
test "a summit that's in plain view isn't said to be hidden by its own shoulder" {
  puzzle = puzzle_for(122, :fourth)
  fix = Fix { guess: spot_at(320), answer: puzzle.answer, looks: 1 }
  expect not told(puzzle.island, fix).starts_with("Summit 1 can be seen in the sketch.")
  expect not sightings_from(puzzle.island, fix.guess)[0].is_hidden()
}

test "with the order right, the clue is the gap" {
  expect told_on_peaks(spot_at(120), spot_at(180)).starts_with("Summits 1 and 2 are farther apart")
  expect told_on_peaks(spot_at(180), spot_at(120))
    .starts_with("Summits 1 and 2 are closer together")
}

test "two summits that are exactly in line in the sketch still have a gap to compare" {
  expect told_on_peaks(spot_at(each(70, 80, 100)), spot_at(90))
    .starts_with("Summits 1 and 2 are closer together")
}

test "with one summit, only the slopes are left" {
  fix = Fix { guess: spot_at(0), answer: spot_at(90), looks: 1 }
  expect told(island_of([Cone { height: 500.0 }]), fix).contains("the slopes")
}

fn told_at(number: VoyageNumber, leg: Leg, guess: Spot) -> (Int, Text) {
  puzzle = puzzle_for(number, leg)
  fix = Fix { guess, answer: puzzle.answer, looks: 1 }
  (fix.meters_off(), told(puzzle.island, fix))
}

test "with nothing plainer, the clue is the summit whose look changes most" {
  expect told_at(38, :first, spot_at(100))
    == (
      5060,
      "Summit 2 looks taller in the sketch than from your guess, so the sailor was nearer to it.",
    )
  expect told_at(1, :first, spot_at(270))
    == (
      4060,
      "Summit 1 looks lower in the sketch than from your guess, so the sailor was farther from it.",
    )
}

// The true spot is 2,056 m from the line through summits 2 and 3. These guesses are 2,614 m,
// 1,537 m and 1,648 m from it.
test "a gap clue only speaks of the line where that leads toward the true spot" {
  gap = "in the sketch than from your guess"
  expect told_at(1288, :first, spot_at(227, range: 3400)).1
    == "Summits 2 and 3 are farther apart {gap}, so the sailor was nearer to the pair."
  expect told_at(1288, :first, spot_at(213, range: 2600)).1
    == "Summits 2 and 3 are closer together {gap}, so the sailor was farther from the pair."
  expect told_at(1288, :first, spot_at(210)).1
    == "Summits 2 and 3 are farther apart {gap}. A gap closes as you near the line through them."
}

test "summits that look alike from both spots still stand much the same" {
  expect told_at(17, :first, spot_at(40))
    == (
      260,
      "The summits stand much the same from both spots, so the clue was in the slopes below them.",
    )
}

// Summit 1 has moved 8.2°. Summit 2 has moved more, but it's hidden.
test "a summit that has plainly moved across the view isn't said to stand much the same" {
  expect told_at(152, :second, Spot { bearing: 2525, range: 2600 })
    == (
      2140,
      "Summit 1 stands farther left in the sketch than from your guess. "
        + "The view always faces the middle of the island.",
    )
}

// Summit 2 has moved 5.4°, and summit 1 has moved 5.2°.
test "of two summits that have moved, the one that moved farther is named" {
  (meters_off, words) = told_at(123, :first, spot_at(170, range: 3200))
  expect meters_off == 2230 and words.starts_with("Summit 2 stands farther right")
}

test "a summit that has moved 2.2° is named, and one that has moved 1.7° isn't" {
  (meters_off, words) = told_at(6, :first, spot_at(275, range: 3200))
  expect meters_off == 1130 and words.starts_with("Summit 1 stands farther left")
  expect told_at(6, :first, spot_at(275, range: 3400)).1.contains("much the same")
}

test "a summit that looks exactly 1.1 times as tall is named, and one just under isn't" {
  island = island_of([Cone { height: 500.0 }])
  for degrees in 90..=270 {
    fix = Fix { guess: spot_at(degrees, range: 3300), answer: spot_at(0), looks: 1 }
    expect told(island, fix).starts_with("Summit 1 looks taller")
    nearer = Fix { ..fix, guess: spot_at(degrees, range: 3299) }
    expect told(island, nearer).contains("much the same")
  }
}

test "if two summits' looks change equally, the lower number is named" {
  // The two spots mirror each other, so the peaks trade distances.
  island = twin_peaks()
  for aside in 20..=50 {
    (east, west) = (spot_at(180 - aside), spot_at(180 + aside))
    from_east = Fix { guess: east, answer: west, looks: 1 }
    from_west = Fix { guess: west, answer: east, looks: 1 }
    expect told(island, from_east).starts_with("Summit 1 looks taller")
    expect told(island, from_west).starts_with("Summit 1 looks lower")
  }
}

test "if two summits have moved equally far, the lower number is named" {
  // The peaks mirror each other, and so do the two spots, so each peak moves by the same angle.
  island = island_of([
    Cone { x: -400.0, y: -600.0, height: 500.0 },
    Cone { x: 400.0, y: -600.0, height: 450.0 },
  ])

  // Between spots that are 10° apart, they move 2.2°.
  for tenths in 50..=90 {
    east = Spot { bearing: 1800 - tenths, range: 3000 }
    west = Spot { bearing: 1800 + tenths, range: 3000 }
    from_east = Fix { guess: east, answer: west, looks: 1 }
    from_west = Fix { guess: west, answer: east, looks: 1 }
    expect told(island, from_east).starts_with("Summit 1 stands farther right")
    expect told(island, from_west).starts_with("Summit 1 stands farther left")
  }
}

test "whatever a clue says is true of the two views" {
  set_time_limit(2m)
  seed = each(0..8)
  var rng = random.new(seed)
  island = erupt(edit rng, 3 + seed % 4)
  var untrue = List<(Text, Fix)>()
  for round in 0..600 {
    // Every other guess is within 10°, where the clues are subtler.
    spread = if round % 2 == 0 { 100 } else { 1800 }
    answer = Spot { bearing: rng.below(3600), range: 2600 + rng.below(801) }
    bearing = (answer.bearing + rng.below(2 * spread) - spread).floor_mod(3600)
    fix = Fix { guess: Spot { bearing, range: 2600 + rng.below(801) }, answer, looks: 1 }
    clue = told(island, fix)
    if not true_clues(island, fix).any(it => clue.starts_with(it)) { untrue.push((clue, fix)) }
  }

  expect untrue == []
}

// Mirrored spots are exactly as far from a line that runs east and west, which leads nowhere.
test "a gap clue doesn't speak of a line that's as far from the guess as from the true spot" {
  island = island_of([
    Cone { x: -200.0, y: -300.0, height: 500.0 },
    Cone { x: 900.0, y: -300.0, height: 450.0 },
  ])

  for aside in 20..=60 {
    (east, west) = (spot_at(180 - aside), spot_at(180 + aside))
    from_east = Fix { guess: east, answer: west, looks: 1 }
    from_west = Fix { guess: west, answer: east, looks: 1 }
    expect told(island, from_east).ends_with("so the sailor was farther from the pair.")
    expect told(island, from_west).ends_with("so the sailor was nearer to the pair.")
  }
}

// With few summits to compare, a guess that's far off often gets one of the subtlest clues.
test "whatever a clue says is true from all round an island of one or two summits" {
  seed = each(0..6)
  var rng = random.new(seed)
  island = erupt(edit rng, 1 + seed % 2)
  answer = Spot { bearing: rng.below(3600), range: 2600 + rng.below(801) }
  for degrees in 0..360 {
    fix = Fix { guess: spot_at(degrees, range: 2600 + rng.below(801)), answer, looks: 1 }
    clue = told(island, fix)
    expect true_clues(island, fix).any(it => clue.starts_with(it))
  }
}

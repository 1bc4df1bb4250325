// What the reveal and the logbook make of the notes.
import test_tabs { BrowserTab, css }
import ./rules/fixtures { at_island, notes_on }
import ./rules/itinerary { Leg, island_name, puzzle_for }
import ./rules/shapes { spot_at }
import ./rules/voyage { Voyage }
import ./testing/chart_pixels { is_clear, is_clear_between, is_ruled }
import ./testing/page_text { fit, heading, listed_notes, verdicts }
import ./testing/steps {
  anchor_at, follow_link, guess, look_at_38, make_notes, place_boat, press_keys, reload, resume,
}

with test_tabs

// The pairs of summits on voyage 38's first island that have a red line through them.
fn red_lines(tab: BrowserTab) -> List<(Int, Int)> {
  summits = puzzle_for(38, :first).island.summits
  [(1, 2), (1, 3), (2, 3)].filter(
    ((a, b)) => is_ruled(tab, summits[a - 1], summits[b - 1], is_red: true)
  )
}

test "anchoring fixes the notes, and they're judged again after a reload and on a revisit" {
  set_time_limit(5m)
  tab = look_at_38()
  make_notes(tab, ["2 left of 1", "3 left of 2"])
  anchor_at(tab, spot_at(215))
  judged: List<Text> = ["2 left of 1: true", "3 left of 2: true (3 was hidden)"]
  expect heading(tab) == "Spot on! 0 m off, for 100 points" and verdicts(tab) == judged
  press_keys(tab, "backspace 1 l 3")
  expect tab.count(css(".notebook")) == 0 and verdicts(tab) == judged and fit(tab) == ""
  reload(tab)
  expect verdicts(tab) == judged and is_clear_between(tab, 188, 243)

  for _ in 0..4 {
    tab.click("Next island")
    tab.click("Take a look")
    expect listed_notes(tab) == []
    anchor_at(tab, spot_at(0))
    expect verdicts(tab) == [] and is_clear(tab, spot_at(123))
  }

  tab.click("Open the logbook")
  expect tab.is_visible("Notes: 2 of 2 true")
  tab.click("Revisit {island_name(38, :first)}")
  expect verdicts(tab) == judged and is_clear_between(tab, 188, 243)
}

test "a false note leaves the true spot hatched, and a clue about a hidden summit has no line" {
  set_time_limit(2m)
  tab = look_at_38()
  make_notes(tab, ["2 left of 1", "3 left of 2", "2 in front of 1"])
  anchor_at(tab, spot_at(240))
  expect heading(tab) == "In the right waters. 1,300 m off, for 54 points"
  expect verdicts(tab) == ["3 left of 2: true (3 was hidden)", "2 in front of 1: false"]
  expect tab.has_text(css(".clue"), "nearer ground hides") and red_lines(tab) == []
  expect not is_clear(tab, spot_at(215)) and is_clear(tab, spot_at(239))
}

test "anchoring in hatched water scores as ever" {
  set_time_limit(2m)
  tab = look_at_38()
  make_notes(tab, ["1 left of 2", "2 left of 3", "3 left of 1"])
  anchor_at(tab, spot_at(215))
  expect heading(tab) == "Spot on! 0 m off, for 100 points"
  expect verdicts(tab) == [
    "1 left of 2: false",
    "2 left of 3: false (3 was hidden)",
    "3 left of 1: true (3 was hidden)",
  ]
}

test "the clue's line is ruled in red, with or without notes" {
  set_time_limit(2m)
  has_note = each(false, true)
  tab = look_at_38()
  if has_note { make_notes(tab, ["2 left of 1"]) }
  place_boat(tab, spot_at(300))
  expect red_lines(tab) == []
  tab.click("Drop anchor")
  expect heading(tab) == "Off course. 4,050 m off, for 0 points"
  expect tab.has_text(css(".clue"), "In the sketch, summit 2 is left of 1.")
  expect red_lines(tab) == [(1, 2)]
  expect is_clear(tab, spot_at(215)) and is_clear(tab, spot_at(300)) == not has_note
  expect verdicts(tab).size == (if has_note { 1 } else { 0 })
}

test "a gap clue has no red line where that would lead away from the true spot" {
  set_time_limit(2m)
  (spot, points, ending, has_line) = each(
    (spot_at(227, range: 3400), 83, ", so the sailor was nearer to the pair.", false),
    (spot_at(213, range: 2600), 84, ", so the sailor was farther from the pair.", false),
    (spot_at(210), 85, ". A gap closes as you near the line through them.", true),
  )
  tab = follow_link(1288)
  guess(tab, spot)
  expect heading(tab).ends_with("for {points} points")
  expect tab.has_text(css(".clue"), "in the sketch than from your guess{ending}")
  summits = puzzle_for(1288, :first).island.summits
  expect is_ruled(tab, summits[1], summits[2], is_red: true) == has_line
}

test "which summit is in front is judged from the true spot" {
  set_time_limit(2m)
  (words, is_true) = each(("4 in front of 2", true), ("2 in front of 4", false))
  tab = resume(at_island(42, :fourth))
  tab.click("Take a look")
  make_notes(tab, [words])
  anchor_at(tab, spot_at(300))
  expect verdicts(tab) == ["{words}: {is_true}"]
}

test "the logbook counts the notes of every island, and the challenge leaves them out" {
  set_time_limit(2m)
  var trip = Voyage(7)
  for leg in Leg.all {
    // The first island has one of each verdict, and the last has three that are true and one false.
    puzzle = puzzle_for(7, leg)
    expect trip.look(puzzle.answer)
    if leg == :first {
      trip.set_notes(notes_on(puzzle.island, ["2 left of 1", "3 left of 1"]))
    }

    if leg == :fifth {
      made = ["2 left of 1", "1 left of 4", "5 left of 3", "6 left of 2"]
      trip.set_notes(notes_on(puzzle.island, made))
    }

    expect trip.anchor(puzzle.answer.moved(clockwise: 1800), puzzle.answer)
    _ = trip.sail_on()
  }

  tab = resume(trip)
  tab.click("Open the logbook")
  expect tab.is_visible("Notes: 4 of 6 true")
  tab.click("Challenge a friend")
  expect (tab.copied() else "").starts_with(
    "Where Was This Sketched? Deckhand, with 0 of 500 points. Your turn: http"
  )
}

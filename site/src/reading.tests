// Reading a reveal to its end by "More to read".
import random
import test_tabs { BrowserTab, css }
import ./rules/fixtures { at_island, notes_on }
import ./rules/itinerary { Leg, puzzle_for }
import ./rules/shapes { spot_at }
import ./testing/steps { guess, make_notes, place_boat, press_keys, resume, wait_for_frame }

with test_tabs

const last_words = ".verdicts li, .passage, .likeness"

const four_notes = ["2 left of 1", "1 left of 4", "3 left of 1", "2 left of 3"]

// For each of the parts, whether all of it is on the screen and clear of the view and the buttons.
fn in_sight(tab: BrowserTab, height: Int, parts: Str) -> List<Bool> {
  covers = tab.bounding_boxes(css(".lookout, .orders > .row"))
  tab.bounding_boxes(css(parts)).map(box => {
    0.0 <= box.y <= F64(height) - box.height and not covers.any(cover => cover.overlaps(box))
  })
}

fn press_more(tab: BrowserTab) {
  tab.tap("More to read")
  wait_for_frame()
}

// Each press has to bring the first unread part into sight, and the button stays until the last.
fn expect_to_read_all(tab: BrowserTab, height: Int, parts: Str) {
  var is_read = in_sight(tab, height, parts)
  while is_read.find(false) is some(first_unread) {
    expect tab.is_visible("More to read")
    press_more(tab)
    shown = in_sight(tab, height, parts)
    expect shown[first_unread]
    is_read = List.filled_by(shown.size, i => is_read[i] or shown[i])
  }

  expect not tab.is_visible("More to read")
}

test "on a short sideways phone, one press shows the clue, and more show the verdicts and the rest" {
  set_time_limit(5m)
  (width, height) = each((780, 280), (844, 290), (740, 304))
  (number, leg, note_count) = each((u32(42), Leg.first, 1), (u32(7), Leg.fifth, 4))
  tab = resume(at_island(number, leg), has_touch: true)
  tab.resize(width, height)
  tab.tap("Take a look")
  make_notes(tab, four_notes[..note_count])
  place_boat(tab, spot_at(100))
  tab.tap("Drop anchor")
  wait_for_frame()
  expect tab.count(css(".verdicts li")) == note_count
  expect in_sight(tab, height, ".clue") == [false]
  press_more(tab)
  expect in_sight(tab, height, ".clue") == [true]
  expect_to_read_all(tab, height, last_words)
}

test "on any small screen, all of a reveal can be read in order, wherever the page was scrolled to" {
  set_time_limit(5m)
  note_count = each(0, 1, 4)
  var rng = random.new(note_count)
  for round in 0..6 {
    var trip = at_island(7, :fifth)
    puzzle = puzzle_for(7, :fifth)
    for _ in 0..=round % 2 { expect trip.look(puzzle.answer) }
    trip.set_notes(notes_on(puzzle.island, four_notes[..note_count]))
    tab = resume(trip, has_touch: true)

    // The first is upright. The rest are sideways, and go from very short to ordinary.
    (width, height) = if round == 0 {
      (320 + rng.below(100), 400 + rng.below(300))
    } else {
      (540 + rng.below(450), 160 + 35 * round + rng.below(35))
    }

    tab.resize(width, height)
    place_boat(tab, spot_at(rng.below(360)))
    tab.scroll_by(css(".orders > .row"), 0.0, if round % 2 == 0 { -2000.0 } else { 2000.0 })
    tab.tap("Drop anchor")
    wait_for_frame()
    expect_to_read_all(tab, height, "#result, .clue, {last_words}")
    tab.close()
  }
}

test "a reveal begins with its result clear of the view, though the page had been scrolled" {
  set_time_limit(2m)
  tab = resume(at_island(7, :fifth), has_touch: true)
  tab.resize(600, 275)
  tab.tap("Take a look")
  press_keys(tab, "5 f 3 4 f 3 4 f 5 5 f 2")
  place_boat(tab, spot_at(180))
  tab.scroll_by(css("#sky"), 0.0, 2000.0)
  tab.tap("Drop anchor")
  wait_for_frame()
  expect_to_read_all(tab, 275, "#result, .clue, {last_words}")
}

test "on the narrowest sideways phone, the slider stays clear of the buttons" {
  set_time_limit(2m)
  tab = resume(at_island(7, :fifth), has_touch: true)
  tab.resize(577, 320)
  guess(tab, spot_at(180))
  wait_for_frame()
  expect_to_read_all(tab, 320, "#result, .clue, {last_words}")
}

// Reading a reveal to its end by "More to read".
import random
import test_tabs { css }
import ./rules/fixtures { at_island, notes_on }
import ./rules/itinerary { Leg, puzzle_for }
import ./rules/shapes { spot_at }
import ./testing/screens {
  Screen, buttons, in_sight, last_words, press_more, read_to_the_end, resize,
}
import ./testing/steps { guess, make_notes, place_boat, press_keys, resume, wait_for_frame }

with test_tabs

const four_notes = ["2 left of 1", "1 left of 4", "3 left of 1", "2 left of 3"]

test "on a short sideways phone, one press shows the clue, and more show the verdicts and the rest" {
  set_time_limit(5m)
  (width, height) = each((780, 280), (844, 290), (740, 304))
  screen = Screen { width, height }
  (number, leg, note_count) = each((u32(42), Leg.first, 1), (u32(7), Leg.fifth, 4))
  tab = resume(at_island(number, leg), has_touch: true)
  resize(tab, screen)
  tab.tap("Take a look")
  make_notes(tab, four_notes[..note_count])
  place_boat(tab, spot_at(100))
  tab.tap("Drop anchor")
  wait_for_frame()
  expect tab.count(css(".verdicts li")) == note_count
  expect in_sight(tab, screen, [".clue"]) == [false]
  press_more(tab)
  expect in_sight(tab, screen, [".clue"]) == [true]
  _ = read_to_the_end(tab, screen, parts: last_words)
}

test "on any small screen, all of a reveal can be read in order, wherever the page was scrolled to" {
  set_time_limit(5m)
  note_count = each(0, 1, 4)
  var rng = random.new(note_count)
  for round in 0..6 {
    var trip = at_island(7, :fifth)
    puzzle = puzzle_for(7, :fifth)
    for _ in 0..=round % 2 { expect trip.look(puzzle.answer) }
    trip.set_notes(notes_on(puzzle.island, four_notes[..note_count]))
    tab = resume(trip, has_touch: true)

    // The first is upright. The rest are sideways, and go from very short to ordinary.
    (width, height) = if round == 0 {
      (320 + rng.below(100), 400 + rng.below(300))
    } else {
      (540 + rng.below(450), 160 + 35 * round + rng.below(35))
    }

    screen = Screen { width, height }
    resize(tab, screen)
    place_boat(tab, spot_at(rng.below(360)))
    tab.scroll_by(css(buttons), 0.0, if round % 2 == 0 { -2000.0 } else { 2000.0 })
    tab.tap("Drop anchor")
    wait_for_frame()
    _ = read_to_the_end(tab, screen)
    tab.close()
  }
}

test "a reveal begins with its result clear of the view, though the page had been scrolled" {
  set_time_limit(2m)
  tab = resume(at_island(7, :fifth), has_touch: true)
  screen = Screen { width: 600, height: 275 }
  resize(tab, screen)
  tab.tap("Take a look")
  press_keys(tab, "5 f 3 4 f 3 4 f 5 5 f 2")
  place_boat(tab, spot_at(180))
  tab.scroll_by(css("#sky"), 0.0, 2000.0)
  tab.tap("Drop anchor")
  wait_for_frame()
  _ = read_to_the_end(tab, screen)
}

test "on the narrowest sideways phone, the slider stays clear of the buttons" {
  set_time_limit(2m)
  tab = resume(at_island(7, :fifth), has_touch: true)
  screen = Screen { width: 577, height: 320 }
  resize(tab, screen)
  guess(tab, spot_at(180))
  wait_for_frame()
  _ = read_to_the_end(tab, screen)
}

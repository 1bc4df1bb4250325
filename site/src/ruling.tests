// What the chart shows of the notes.
import random
import test_tabs { css }
import ./rules/fixtures { at_island, every_note }
import ./rules/itinerary { puzzle_for }
import ./rules/note { Note }
import ./rules/notes { Notes }
import ./rules/shapes { spot_at }
import ./rules/truths { bears_out }
import ./rules/voyage { Voyage }
import ./rules/waters { Spot }
import ./testing/chart_pixels { chart_color, is_clear, is_clear_between, is_ruled }
import ./testing/figures { Badge, badge_at, badge_colors, hex }
import ./testing/steps { chart_pixel, look_at_38, make_notes, press_keys, resume, wait_for_frame }

with test_tabs

test "each note rules its line and narrows the clear water, and removing it undoes that" {
  set_time_limit(3m)
  tab = look_at_38()
  [one, two, three] = puzzle_for(38, :first).island.summits else panic("it has three summits")
  expect not is_ruled(tab, two, one)
  make_notes(tab, ["2 left of 1"])
  expect is_clear_between(tab, 63, 243)
  expect is_ruled(tab, two, one) and not is_ruled(tab, three, two)
  make_notes(tab, ["3 left of 2"])
  expect is_clear_between(tab, 188, 243)
  expect is_ruled(tab, two, one) and is_ruled(tab, three, two)

  make_notes(tab, ["2 in front of 1"])
  expect is_clear_between(tab, 237, 249)
  press_keys(tab, "backspace backspace")
  expect not is_ruled(tab, two, one)
  expect List.filled_by(12, i => spot_at(30 * i)).all(spot => is_clear(tab, spot))
}

test "notes that go round in a circle hatch the whole ring" {
  set_time_limit(2m)
  tab = look_at_38()
  press_keys(tab, "1 l 2 2 l 3 3 l 1")
  wait_for_frame()
  for degrees in 0..360 by 3 {
    expect not is_clear(tab, spot_at(degrees, range: 2700 + degrees % 9 * 100))
  }
}

test "a summit in front leaves the water at its own end of the line" {
  set_time_limit(2m)
  tab = resume(at_island(42, :fourth))
  tab.click("Take a look")
  make_notes(tab, ["4 in front of 2"])
  expect is_clear_between(tab, 134, 154)
  make_notes(tab, ["2 in front of 4"])
  expect is_clear_between(tab, 295, 312)
}

// Whether a spot is within 35 m of a note's line, or of the edge of the water where it's true.
fn is_borderline(spot: Spot, note: Note) -> Bool {
  along = (note.other.node.point() - note.subject.node.point()).normalize_or_zero()
  (spot.point() - note.subject.node.point()).cross(along).abs() < 35.0
    or [-7, 7].any(turn => bears_out(spot.moved(clockwise: turn), note) != bears_out(spot, note))
}

test "the water is clear just where a plain model of the view bears out every note" {
  set_time_limit(5m)
  puzzle = puzzle_for(7, :fifth)
  var rng = random.new(1), clear_count = 0
  tab = resume(at_island(7, :fifth))
  tab.click("Take a look")
  for round in 0..12 {
    // They're all true from one spot, so some water is left. Every other round has one in front.
    all = rng.sample(every_note(puzzle.island), 60)
    first = all.filter(it => (it.relation == :left_of) == (round % 2 == 0))[0]
    home = rng.sample(List.filled_by(360, i => spot_at(i)).filter(it => bears_out(it, first)), 1)[0]
    var notes = Notes()
    for note in [first] + all.filter(it => bears_out(home, it))[..round % 4] {
      expect notes.add(note)
      make_notes(tab, [note.words()])
    }

    wait_for_frame()
    for i in 0..80 {
      spread = if i % 2 == 0 { 150 } else { 1800 }
      spot = home.moved(clockwise: rng.below(2 * spread) - spread, outward: rng.below(721) - 360)
      if notes.list.any(note => is_borderline(spot, note)) { continue }
      expect is_clear(tab, spot) == notes.list.all(note => bears_out(spot, note))
      if is_clear(tab, spot) { clear_count += 1 }
    }

    for _ in notes.list { tab.press("backspace") }
  }

  expect clear_count > 200
}

test "lines through the summits leave their numbers as they were" {
  set_time_limit(2m)
  tab = look_at_38()
  tab.resize(1280, 800, pixel_ratio: 2.0)
  press_keys(tab, "1 l 2 2 l 3 3 l 1")
  wait_for_frame()
  for i, summit in puzzle_for(38, :first).island.summits {
    (x, y) = chart_pixel(tab, summit.node.point().x, summit.node.point().y)
    expect badge_at(tab, "#rings", x, y)
      == Badge { figure: i + 1, color: badge_colors[i], is_hollow: false }
  }
}

// All that the page and its chart show of some notes, if the island was sketched from this spot.
fn shown_before_anchoring(sketched_from: Spot) -> List<Text> {
  var trip = Voyage(38), shown = List<Text>()
  expect trip.look(sketched_from)
  tab = resume(trip)
  for keys in ["2 l 1 3 f 2", "left 3 l 2", "1 l 3"] {
    tab.focus(css(".chart"))
    press_keys(tab, keys)
    wait_for_frame()
    shown.push(tab.texts(css("main")).join(""))
    for spot in List.filled_by(24, i => spot_at(5 + 15 * i)) {
      shown += ["#rings", "#marks"].map(
        it => hex(chart_color(tab, it, spot.point().x, spot.point().y))
      )
    }
  }

  tab.close()
  shown
}

test "until the anchor is down, notes look the same wherever the true spot is" {
  set_time_limit(3m)
  expect shown_before_anchoring(spot_at(215)) == shown_before_anchoring(spot_at(20))
}

import json
import ./fixtures { every_note, note_on, notes_on }
import ./island { Island }
import ./itinerary { puzzle_for }
import ./shapes { spot_at }
import ./truths { bears_out }

fn listed(notes: Notes) -> List<Text> { notes.list.map(note => note.words()) }

// Whether the water that fits runs clockwise between two bearings at 3.0 km out, to within a
// degree.
fn leaves_clear(notes: Notes, from: Int, to: Int) -> Bool {
  for degrees in 0..360 {
    if degrees == from or degrees == to { continue }
    is_between = (degrees - from).floor_mod(360) < (to - from).floor_mod(360)
    if (notes.first_broken(spot_at(degrees)) is none) != is_between { return false }
  }

  true
}

test "each note narrows the water, and a spot is told the first that it breaks" {
  island = puzzle_for(38, :first).island
  expect leaves_clear(notes_on(island, ["2 left of 1"]), 63, 243)
  notes = notes_on(island, ["2 left of 1", "3 left of 2"])
  expect leaves_clear(notes, 188, 243)
  expect [215, 100, 300, 30].map(degrees => notes.first_broken(spot_at(degrees))?.words() else "")
    == ["", "3 left of 2", "2 left of 1", "2 left of 1"]
}

test "a new note about the same two summits replaces the old one, and goes last" {
  notes = notes_on(puzzle_for(38, :first).island, ["2 left of 1", "3 left of 2", "2 in front of 1"])
  expect listed(notes) == ["3 left of 2", "2 in front of 1"]
  expect leaves_clear(notes, 237, 249)
}

test "which summit is in front decides which end of their line is left" {
  island = puzzle_for(42, :fourth).island
  expect leaves_clear(notes_on(island, ["4 in front of 2"]), 134, 154)
  expect leaves_clear(notes_on(island, ["2 in front of 4"]), 295, 312)
}

test "a fifth note is refused, unless it replaces one" {
  island = puzzle_for(21, :second).island
  var notes = notes_on(island, ["3 left of 2", "2 left of 1", "1 left of 4", "3 left of 4"])
  expect not notes.add(note_on(island, "3 left of 1"))
  expect notes.add(note_on(island, "1 left of 2"))
  expect listed(notes) == ["3 left of 2", "1 left of 4", "3 left of 4", "1 left of 2"]
}

test "notes that go round in a circle leave no water, until one is removed" {
  island = puzzle_for(38, :first).island
  var notes = notes_on(island, ["1 left of 2", "2 left of 3", "3 left of 1"])
  expect not notes.leave_water()
  notes.remove(note_on(island, "1 left of 2"))
  expect notes.leave_water() and listed(notes) == ["2 left of 3", "3 left of 1"]
}

test "notes that the sketch bears out always leave water, with the true spot in it" {
  puzzle = puzzle_for(7, :fifth)
  truths = every_note(puzzle.island).filter(note => bears_out(puzzle.answer, note))
  expect truths.size >= 15
  for first in 0..=truths.size - 4 {
    var notes = Notes()
    for note in truths[first..first + 4] { expect notes.add(note) }
    expect notes.leave_water() and notes.first_broken(puzzle.answer) is none
  }
}

test "saved notes that break the rules aren't read" {
  island = puzzle_for(21, :second).island
  four: List<Text> = ["3 left of 2", "2 left of 1", "1 left of 4", "3 left of 4"]
  expect can_read(island, four)
  expect not can_read(island, four + ["3 left of 1"])
  expect not can_read(island, ["2 left of 1", "1 in front of 2"])
}

fn can_read(island: Island, made: [Text]) -> Bool {
  list = json.encode(made.map(words => note_on(island, words)))
  json.try_decode<Notes>(`{"list":` + list + `}`) is not none
}

import json
import ./fixtures { notes_on }
import ./shapes { spot_at, twin_peaks }

expect [0, 150, 160, 400, 2620, 2630, 6800].map(off => points_for(off, 1))
  == [100, 100, 99, 90, 1, 0, 0]

expect [0, 400, 2620].map(off => points_for(off, 2)) == [85, 75, 0]

const far_north = spot_at(0, range: 3400)

test "an island allows two looks, and then one guess" {
  var voyage = Voyage(7)
  expect not voyage.anchor(spot_at(0), spot_at(0)) and not voyage.sail_on()
  expect voyage.look(far_north) and voyage.look(far_north) and not voyage.look(far_north)
  expect voyage.anchor(spot_at(0), far_north)
  expect not voyage.anchor(spot_at(0), spot_at(0))
  expect voyage.total() == 75 and voyage.leg() == :first
}

test "a voyage visits each leg in turn, and ends on the fifth" {
  var voyage = Voyage(7)
  for leg in Leg.all {
    expect voyage.leg() == leg and not voyage.is_over()
    expect voyage.look(far_north) and voyage.anchor(spot_at(0), far_north)
    expect voyage.sail_on() == (leg != :fifth)
  }

  expect voyage.is_over() and voyage.total() == 450
}

fn saved_and_read(voyage: Voyage) -> Voyage { json.decode<Voyage>(json.encode(voyage)) }

fn looks_of(voyage: Voyage) -> List<Looks> { Leg.all.map(leg => voyage.looks_at(leg)) }

test "each island has its own count of looks, which outlasts its anchor and a save" {
  var voyage = Voyage(7)
  expect voyage.look(far_north) and voyage.look(far_north) and looks_of(voyage) == [2, 0, 0, 0, 0]
  expect voyage.anchor(far_north, far_north) and looks_of(voyage) == [2, 0, 0, 0, 0]
  expect voyage.sail_on() and looks_of(voyage) == [2, 0, 0, 0, 0]
  expect voyage.look(far_north) and looks_of(saved_and_read(voyage)) == [2, 1, 0, 0, 0]
}

test "a guess is scored against the first spot that was shown, however often it's saved" (
  first: Spot,
  second: Spot?,
  last: Spot,
  guess: Spot,
) {
  var voyage = Voyage(7)
  expect voyage.look(first)
  voyage = saved_and_read(voyage)
  if second is some(offered) { expect voyage.look(offered) }
  voyage = saved_and_read(voyage)
  expect voyage.true_spot(:first) == first and voyage.true_spot(:second) is none
  expect voyage.anchor(guess, last)
  expect saved_and_read(voyage).log
    == [Fix { guess, answer: first, looks: if second is none { 1 } else { 2 } }]
}

test "notes are taken from the first look until the anchor, which fixes them" {
  notes = notes_on(twin_peaks(), ["2 left of 1"])
  var voyage = Voyage(7)
  voyage.set_notes(notes)
  expect voyage == Voyage(7) and voyage.look(far_north)

  voyage.set_notes(notes)
  voyage = saved_and_read(voyage)
  expect voyage.look(far_north) and voyage.notes_on(:first) == notes
  expect voyage.notes_on(:second) == Notes()

  expect voyage.anchor(far_north, far_north) and voyage.total() == 85
  voyage.set_notes(Notes())
  expect voyage.sail_on() and voyage.look(far_north) and voyage.notes_on(:second) == Notes()
  voyage.set_notes(notes_on(twin_peaks(), ["1 in front of 2"]))
  expect saved_and_read(voyage).notes_on(:first) == notes
}

test "a voyage that was saved before there were notes has none" {
  spot = `{"bearing":2150,"range":3000}`
  log = `[{"guess":` + spot + `,"answer":` + spot + `,"looks":1}]`
  voyage = json.decode<Voyage>(
    `{"number":38,"log":` + log + `,"looks":1,"is_revealed":false,"glimpsed":` + spot + `}`
  )
  expect voyage.total() == 100 and voyage.is_guessing()
  expect Leg.all.all(leg => voyage.notes_on(leg) == Notes())
}

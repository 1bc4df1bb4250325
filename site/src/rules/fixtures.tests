// Voyages, guesses and notes for tests to start from.
import ./clue_choice { clue_for }
import ./clue_words { words_for }
import ./island { Island }
import ./itinerary { Leg, VoyageNumber, puzzle_for }
import ./note { Note, Relation }
import ./notes { Notes }
import ./shapes { spot_at }
import ./voyage { Fix, Voyage }
import ./waters { Spot }

// A voyage that has come to this island, and hasn't yet looked at it.
pub fn at_island(number: VoyageNumber, leg: Leg) -> Voyage {
  var trip = Voyage(number)
  while trip.leg() != leg {
    expect trip.look(spot_at(0)) and trip.anchor(spot_at(0), spot_at(0)) and trip.sail_on()
  }

  trip
}

// A spot on the same bearing that's 400 m away, which scores 90 points.
pub fn just_off(answer: Spot) -> Spot {
  answer.moved(outward: if answer.range < 3000 { 400 } else { -400 })
}

// Tries guesses all round an island, and keeps one for each length of clue that they get.
pub fn varied_fixes(number: VoyageNumber) -> List<Fix> {
  puzzle = puzzle_for(number, :fifth)
  var fixes = Map<Int, Fix>()
  for degrees in 0..360 by 2 {
    for range in 2600..=3400 by 100 {
      fix = Fix { guess: spot_at(degrees, range: range), answer: puzzle.answer, looks: 2 }
      fixes[words_for(clue_for(puzzle.island, fix)).size] = fix
    }
  }

  fixes.values()
}

pub fn every_note(island: Island) -> List<Note> {
  var notes = List<Note>()
  for subject in island.summits {
    for other in island.summits.filter(it => it != subject) {
      notes += Relation.all.map(relation => Note { subject, relation, other })
    }
  }

  notes
}

// Reads words such as "2 left of 1".
pub fn note_on(island: Island, words: Str) -> Note {
  every_note(island).first_where(note => note.words() == words) else panic("no such note")
}

pub fn notes_on(island: Island, made: [Str]) -> Notes {
  var notes = Notes()
  for words in made { expect notes.add(note_on(island, words)) }
  notes
}

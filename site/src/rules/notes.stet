// The notes that a player has made on one island, and the water that they leave.
import json { Json }
import ./note { Note }
import ./waters { Spot, farthest, nearest }

pub const most_notes = 4

spec fn share_summits(a: Note, b: Note) -> Bool {
  (a.subject.number == b.subject.number and a.other.number == b.other.number)
    or (a.subject.number == b.other.number and a.other.number == b.subject.number)
}

fn pair_of(note: Note) -> (Int, Int) {
  (min(note.subject.number, note.other.number), max(note.subject.number, note.other.number))
}

// They're in the order made, and no two are about the same two summits.
pub type Notes { pub readonly list: List<Note> = [] }
  claim @list.size <= 4
  // allow(slow-guard): there are at most four.
  claim every j in 0..@list.size {
    every i in 0..j { pair_of(@list[i]) != pair_of(@list[j]) }
  }

pub Notes is Json

pub fn Notes.new() -> Notes { Notes {} }

// A new note replaces any about the same two summits. Returns false if there's no room for it.
pub fn Notes.add(edit self, note: Note) -> Bool {
  claim result == (old @list.size < 4 or any made in old @list { share_summits(made, note) })
  claim if result {
    @list == (old @list).filter(it => not share_summits(it, note)) + [note]
  }

  claim if not result { identical(self, old self) }

  others = @list.filter(it => pair_of(it) != pair_of(note))
  if others.size >= most_notes { return false }
  @list = others + [note]
  true
}

pub fn Notes.remove(edit self, note: Note) {
  claim @list == (old @list).filter(it => it != note)

  @list.retain(it => it != note)
}

pub fn Notes.first_broken(self, spot: Spot) -> Note? {
  claim (result is none) == every note in @list { note.is_true_from(spot) }
  claim if result is some(broken) {
    not broken.is_true_from(spot) and any at in 0..@list.size {
      @list[at] == broken and every before in 0..at { @list[before].is_true_from(spot) }
    }
  }

  @list.first_where(note => not note.is_true_from(spot))
}

spec fn is_whole(spot: Spot) -> Bool { spot.bearing % 10 == 0 and spot.range % 100 == 0 }

// Whether any spot at a whole degree and a whole 100 m fits every note.
pub fn Notes.leave_water(self) -> Bool {
  claim result == any spot: Spot { is_whole(spot) and @first_broken(spot) is none }

  for degrees in 0..360 {
    for hundreds in nearest / 100..farthest / 100 + 1 {
      invariant every tried: Spot {
        if is_whole(tried) and (tried.bearing, tried.range) < (degrees * 10, hundreds * 100) {
          @first_broken(tried) is not none
        }
      }

      spot = Spot { bearing: degrees * 10, range: hundreds * 100 }
      if @first_broken(spot) is none { return true }
    }
  }

  false
}

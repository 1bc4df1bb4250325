// A game of five islands: what the player may do next, and what they've scored.
import json { Json }
import ./itinerary { Leg, VoyageNumber, leg_count }
import ./notes { Notes }
import ./waters { Spot }

pub const full_points = 100

// A guess this many meters off still gets full points, and then one goes for every 25 m.
pub const bullseye = 150
pub const meters_a_point = 25

pub const most_looks = 2
pub const second_look_cost = 15

pub type Looks = Int where 0 <= it <= most_looks

pub fn points_for(meters_off: Size, looks: Looks) -> Int {
  claim 0 <= result <= full_points
  claim (result == full_points) == (meters_off <= bullseye and looks < most_looks)

  // The figures are written out, so that a slip in a constant can't change the claim too. Each 25 m
  // beyond 150, or part of 25, costs a point.
  spec best = if looks == 2 { 85 } else { 100 }
  claim if meters_off <= 150 { result == best }
  claim every lost in 1..=100 {
    if 150 + 25 * (lost - 1) < meters_off <= 150 + 25 * lost { result == max(best - lost, 0) }
  }

  claim if meters_off > 2650 { result == 0 }

  lost = max(meters_off - bullseye, 0).ceil_div(meters_a_point)
  cost = if looks == most_looks { second_look_cost } else { 0 }
  max(full_points - lost - cost, 0)
}

pub proof fn a_better_guess_never_scores_less(near: Size, far: Size, few: Looks, many: Looks) {
  require near <= far, few <= many
  claim points_for(near, few) >= points_for(far, many)
}

// A guess that has been made, with the notes that led to it. Neither can be taken back.
pub data Fix { guess: Spot, answer: Spot, looks: Looks, notes: Notes = Notes() }
pub Fix is Json

pub fn Fix.meters_off(self) -> Size { @guess.meters_to(@answer) }

pub fn Fix.points(self) -> Int {
  claim result == points_for(@guess.meters_to(@answer), @looks)

  points_for(@meters_off(), @looks)
}

// `looks` counts the glimpses of the current island. While `is_revealed`, that island is the last
// one in the log, and otherwise it's the one after. `glimpsed` is the spot that its first glimpse
// was from, and `notes` are those made on it, until the guess takes both into the log.
pub type Voyage {
  pub readonly number: VoyageNumber,
  pub readonly log: List<Fix> = [],
  pub readonly looks: Looks = 0,
  pub readonly is_revealed: Bool = false,
  glimpsed: Spot? = none,
  notes: Notes = Notes(),
}
  claim if @is_revealed { 1 <= @log.size <= leg_count } else { @log.size < leg_count }
  claim @glimpsed is none or (@looks > 0 and not @is_revealed)
  claim @notes.list.is_empty() or (@looks > 0 and not @is_revealed)
  // Once the anchor is down, nothing changes that island's notes.
  claim every method {
    every leg: Leg {
      if Int(leg) < (old @log).size { @notes_on(leg) == (old self).notes_on(leg) }
    }
  }
  // An island's looks are never taken back, and only the one that's being played can gain any.
  claim every method {
    every leg: Leg {
      @looks_at(leg) == (old self).looks_at(leg)
        or (leg == @leg() and @is_guessing() and @looks_at(leg) == (old self).looks_at(leg) + 1)
    }
  }
  // Once an island has been shown from a spot, nothing moves that spot or changes a guess.
  claim every method {
    @number == old @number and (old @log).is_prefix_of(@log) and every leg: Leg {
      if (old self).true_spot(leg) is some(spot) { @true_spot(leg) == spot }
    }
  }

pub Voyage is Json

pub fn Voyage.new(number: VoyageNumber) -> Voyage { Voyage { number } }

pub fn Voyage.leg(self) -> Leg {
  Leg.all[if @is_revealed { @log.size - 1 } else { @log.size }]
}

pub fn Voyage.is_over(self) -> Bool { @log.size == leg_count }

pub fn Voyage.total(self) -> Int {
  claim result == @log.sum(fix => points_for(fix.guess.meters_to(fix.answer), fix.looks))
  claim 0 <= result <= 100 * @log.size

  @log.sum(fix => fix.points())
}

// How many of the anchored islands' notes were true from their true spots, and how many there were.
pub fn Voyage.note_tally(self) -> (Int, Int) {
  claim 0 <= result.0 <= result.1
  claim (result.1 == 0) == every fix in @log { fix.notes.list.is_empty() }

  (
    @log.sum(fix => fix.notes.list.count(note => note.is_true_from(fix.answer))),
    @log.sum(fix => fix.notes.list.size),
  )
}

pub fn Voyage.is_guessing(self) -> Bool { @looks > 0 and not @is_revealed }

// Where an island was sketched from, if the player has seen it. It's saved with the voyage, since a
// newer page might choose another spot for the same puzzle.
pub fn Voyage.true_spot(self, leg: Leg) -> Spot? {
  claim if Int(leg) < @log.size { result == @log[Int(leg)].answer }

  if @log.get(Int(leg)) is some(fix) { return fix.answer }
  if leg == @leg() { @glimpsed } else { none }
}

pub fn Voyage.looks_at(self, leg: Leg) -> Looks {
  claim if Int(leg) < @log.size { result == @log[Int(leg)].looks }
  claim if Int(leg) >= @log.size {
    result == (if Int(leg) == @log.size and not @is_revealed { @looks } else { 0 })
  }

  if @log.get(Int(leg)) is some(fix) { return fix.looks }
  if leg == @leg() { @looks } else { 0 }
}

pub fn Voyage.notes_on(self, leg: Leg) -> Notes {
  if @log.get(Int(leg)) is some(fix) { return fix.notes }
  if leg == @leg() { @notes } else { Notes() }
}

// Notes can change from an island's first look until its anchor, and then nothing else does.
pub fn Voyage.set_notes(edit self, take notes: Notes) {
  claim if old @looks > 0 and not old @is_revealed {
    identical(self, Voyage { ..old self, notes: old notes }) and @notes_on(@leg()) == old notes
  } else {
    identical(self, old self)
  }

  if @is_guessing() { @notes = notes }
}

// `offered` is the puzzle's spot, which only counts if the island has none yet.
pub fn Voyage.look(edit self, offered: Spot) -> Bool {
  claim result == (old @looks < most_looks and not old @is_revealed)
  claim @looks == old @looks + (if result { 1 } else { 0 })
  claim @log == old @log and @is_revealed == old @is_revealed and @notes == old @notes
  claim if result {
    @true_spot(@leg()) == ((old self).true_spot(@leg()) else offered)
  }

  claim if not result { identical(self, old self) }

  if @is_revealed or @looks == most_looks { return false }
  @looks += 1
  @glimpsed = @glimpsed else offered
  true
}

// An island takes one guess, and only after a glimpse of it. The guess is scored against the spot
// that was glimpsed. `offered` is only for a voyage that was saved before that was kept.
pub fn Voyage.anchor(edit self, guess: Spot, offered: Spot) -> Bool {
  spec answer = (old self).true_spot((old self).leg()) else offered
  claim result == (old @looks > 0 and not old @is_revealed)
  claim if result {
    @is_revealed
      and @log == old @log + [Fix { guess, answer, looks: old @looks, notes: old @notes }]
  }

  claim if not result { identical(self, old self) }

  if not @is_guessing() { return false }
  @log.push(Fix { guess, answer: @glimpsed else offered, looks: @looks, notes: @notes })
  @glimpsed = none
  @notes = Notes()
  @is_revealed = true
  true
}

pub fn Voyage.sail_on(edit self) -> Bool {
  claim result == (old @is_revealed and @log.size < leg_count)
  claim if result { @looks == 0 and not @is_revealed } else { identical(self, old self) }
  claim @log == old @log
  claim if result {
    @true_spot(@leg()) is none and @notes_on(@leg()).list.is_empty()
  }

  if not @is_revealed or @is_over() { return false }
  @is_revealed = false
  @looks = 0
  true
}

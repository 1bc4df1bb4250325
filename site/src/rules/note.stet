// What a player notes of how two summits stand, and where that's true.
import json { Json }
import ./island { Island, Summit }
import ./sight { across_of, field_of_view }
import ./sighting { sightings_from }
import ./waters { Spot }

// One summit is only in front of another if they stand at most this many degrees apart.
pub const in_line = 3.0

// Degrees or meters that differ by less than this are equal, so that a float's last digits can't
// break a tie.
const hair = 1e-9

pub table Relation | words: Str {
  left_of          | "left of"
  in_front_of      | "in front of"
}

pub Relation is Json

// A note has its summits' places, so it can be judged without raising their island again.
pub data Note { subject: Summit, relation: Relation, other: Summit }
  where subject.number != other.number

pub Note is Json

// Such as "2 left of 1".
pub fn Note.words(self) -> Text { "{@subject.number} {@relation.words} {@other.number}" }

pub fn Note.is_true_from(self, spot: Spot) -> Bool {
  (subject, other) = (@subject.node.point(), @other.node.point())
  degrees_left = ((across_of(spot, other) - across_of(spot, subject)) * field_of_view).to_degrees()
  match @relation {
    :left_of => degrees_left > hair
    :in_front_of => degrees_left.abs() <= in_line + hair
      and (other - spot.point()).length() - (subject - spot.point()).length() > hair
  }
}

// Such as "3 left of 2: true (3 was hidden)", for the sketch that was made from this spot.
pub fn Note.verdict(self, island: Island, spot: Spot) -> Text {
  sketch = sightings_from(island, spot)
  hidden = [@subject.number, @other.number].filter(
    number => sketch.any(seen => seen.summit.number == number and seen.is_hidden())
  )
  remark = match hidden {
    [one] => " ({one} was hidden)"
    [one, another] => " ({one} and {another} were hidden)"
    else => ""
  }

  "{@words()}: {@is_true_from(spot)}{remark}"
}

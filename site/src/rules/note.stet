// What a player notes of how two summits stand, and where that's true.
import json { Json }
import ./island { Island, Summit }
import ./sight { across_of, field_of_view }
import ./sighting { sightings_from }
import ./ties { hair }
import ./waters { Spot }

// One summit is only in front of another if they stand at most this many degrees apart.
pub const in_line = 3.0

pub table Relation | words: Str {
  left_of          | "left of"
  in_front_of      | "in front of"
}

pub Relation is Json

// A note has its summits' places, so it can be judged without raising their island again.
pub data Note { subject: Summit, relation: Relation, other: Summit }
  where subject.number != other.number

pub Note is Json

// Such as "2 left of 1".
pub fn Note.words(self) -> Text { "{@subject.number} {@relation.words} {@other.number}" }

spec fn place_in_view(spot: Spot, summit: Summit) -> F64 { across_of(spot, summit.node.point()) }

spec fn distance(spot: Spot, summit: Summit) -> F64 {
  (summit.node.point() - spot.point()).length()
}

pub fn Note.is_true_from(self, spot: Spot) -> Bool {
  // The figures are written out, so that a slip in a constant can't change the claim too.
  spec apart = ((place_in_view(spot, @other) - place_in_view(spot, @subject)) * 1.92).to_degrees()
  spec nearer_by = distance(spot, @other) - distance(spot, @subject)
  claim if @relation == :left_of { result == (apart > 1e-9) }
  claim if @relation == :in_front_of { result == (apart.abs() <= 3.0 + 1e-9 and nearer_by > 1e-9) }

  // Whatever the thresholds, a player who checks a true note against the view finds it so.
  claim if result and @relation == :left_of {
    place_in_view(spot, @subject) < place_in_view(spot, @other)
  }

  claim if result and @relation == :in_front_of {
    distance(spot, @subject) < distance(spot, @other)
  }

  (subject, other) = (@subject.node.point(), @other.node.point())
  degrees_left = ((across_of(spot, other) - across_of(spot, subject)) * field_of_view).to_degrees()
  match @relation {
    :left_of => degrees_left > hair
    :in_front_of => degrees_left.abs() <= in_line + hair
      and (other - spot.point()).length() - (subject - spot.point()).length() > hair
  }
}

// Such as "3 left of 2: true (3 was hidden)", for the sketch that was made from this spot.
pub fn Note.verdict(self, island: Island, spot: Spot) -> Text {
  sketch = sightings_from(island, spot)
  hidden = [@subject.number, @other.number].filter(
    number => sketch.any(seen => seen.summit.number == number and seen.is_hidden())
  )
  remark = match hidden {
    [one] => " ({one} was hidden)"
    [one, another] => " ({one} and {another} were hidden)"
    else => ""
  }

  "{@words()}: {@is_true_from(spot)}{remark}"
}

// What each clue means. The claims in clue_choice.stet hold the game to this, so its figures are
// written out here, and it shares no helpers with the code that picks a clue.
import vectors { vec2 }
import ./island { Island }
import ./sighting { Sighting, sightings_from }
import ./terrain { Point }
import ./voyage { Fix, points_for }
import ./waters { Spot }

// Each says how the sketch differs from the view at the guess, and names summits by their numbers.
pub type Clue =
  | spot_on
  | closer_in
  | farther_out
  | swapped(left: Int, right: Int)
  | hidden_in_sketch(number: Int)
  | hidden_from_guess(number: Int)
  | farther_apart(left: Int, right: Int, advice: Advice)
  | closer_together(left: Int, right: Int, advice: Advice)
  | taller(number: Int)
  | lower(number: Int)
  | farther_left(number: Int)
  | farther_right(number: Int)
  | much_the_same

// What a gap clue goes on to speak of: the line through its summits, or the distance to the pair.
pub type Advice = line | distance

// The summits as they're seen from the two ends of a fix, in order of their numbers.
pub type Views {
  pub readonly fix: Fix,
  pub readonly sketch: List<Sighting>,
  pub readonly guess: List<Sighting>,
}
  claim @sketch.size == @guess.size

pub fn Views.new(island: Island, fix: Fix) -> Views {
  claim result.fix == fix
  claim identical(result.sketch, sightings_from(island, fix.answer))
  claim identical(result.guess, sightings_from(island, fix.guess))

  Views {
    fix,
    sketch: sightings_from(island, fix.answer),
    guess: sightings_from(island, fix.guess),
  }
}

// What a clue is about. The plainest come first.
pub type Topic = praise | size | order | hiding | gap | height | shift | slopes

spec fn Clue.topic(self) -> Topic {
  match self {
    :spot_on => :praise
    :closer_in | :farther_out => :size
    :swapped(_, _) => :order
    :hidden_in_sketch(_) | :hidden_from_guess(_) => :hiding
    :farther_apart(_, _, _) | :closer_together(_, _, _) => :gap
    :taller(_) | :lower(_) => :height
    :farther_left(_) | :farther_right(_) => :shift
    :much_the_same => :slopes
  }
}

// Whether the difference that a clue names is there, and is large enough to notice.
spec fn applies(clue: Clue, views: Views) -> Bool {
  Views { fix, sketch, guess } = views
  miss = fix.guess.meters_to(fix.answer)
  match clue {
    :spot_on => miss <= 150
    :closer_in => 5 * (fix.guess.range - fix.answer.range) >= 4 * miss
    :farther_out => 5 * (fix.answer.range - fix.guess.range) >= 4 * miss
    :swapped(a, b) =>
      are_paired(views, a, b) and gap(sketch, a, b) > 0.01 and gap(guess, a, b) < -0.01
    :hidden_in_sketch(n) => hides(sketch, n) and shows(guess, n)
    :hidden_from_guess(n) => shows(sketch, n) and hides(guess, n)
    :farther_apart(a, b, advice) => are_paired(views, a, b)
      and widening(views, a, b) >= 0.01
      and (advice == :line) == is_farther_off(views, fix.answer, fix.guess, a, b)
    :closer_together(a, b, advice) => are_paired(views, a, b)
      and widening(views, a, b) <= -0.01
      and (advice == :line) == is_farther_off(views, fix.guess, fix.answer, a, b)
    :taller(n) => shows_in_both(views, n) and towers(rise(sketch, n), rise(guess, n))
    :lower(n) => shows_in_both(views, n) and towers(rise(guess, n), rise(sketch, n))
    :farther_left(n) => has_moved(views, n) and across(sketch, n) < across(guess, n)
    :farther_right(n) => has_moved(views, n) and across(sketch, n) > across(guess, n)
    :much_the_same => true
  }
}

// Whether a clue applies, and none on a plainer topic does.
pub spec fn is_plainest(clue: Clue, views: Views) -> Bool {
  applies(clue, views) and every other: Clue {
    if applies(other, views) { Int(clue.topic()) <= Int(other.topic()) }
  }
}

// Whatever the thresholds, a player who checks a clue against the two views finds it so.
pub spec fn is_true(clue: Clue, views: Views) -> Bool {
  Views { fix, sketch, guess } = views
  match clue {
    :spot_on => points_for(fix.meters_off(), 1) == 100
    :closer_in => fix.answer.range < fix.guess.range
    :farther_out => fix.answer.range > fix.guess.range
    :swapped(a, b) => shows_in_both(views, a)
      and shows_in_both(views, b)
      and across(sketch, a) < across(sketch, b)
      and across(guess, a) > across(guess, b)
    :hidden_in_sketch(n) => hides(sketch, n) and shows(guess, n)
    :hidden_from_guess(n) => shows(sketch, n) and hides(guess, n)
    :farther_apart(a, b, advice) => shows_in_both(views, a)
      and shows_in_both(views, b)
      and gap(sketch, a, b).abs() > gap(guess, a, b).abs()
      and if advice == :line {
        from_line(views, fix.answer, a, b) > from_line(views, fix.guess, a, b)
      }
    :closer_together(a, b, advice) => shows_in_both(views, a)
      and shows_in_both(views, b)
      and gap(sketch, a, b).abs() < gap(guess, a, b).abs()
      and if advice == :line {
        from_line(views, fix.answer, a, b) < from_line(views, fix.guess, a, b)
      }
    :taller(n) => shows_in_both(views, n) and rise(sketch, n) > rise(guess, n)
    :lower(n) => shows_in_both(views, n) and rise(sketch, n) < rise(guess, n)
    :farther_left(n) => shows_in_both(views, n) and across(sketch, n) < across(guess, n)
    :farther_right(n) => shows_in_both(views, n) and across(sketch, n) > across(guess, n)
    :much_the_same => every n in 1..=sketch.size {
      shows(sketch, n) == shows(guess, n) and not has_moved(views, n)
    }
  }
}

// A search for a clue on one topic finds one that applies, if any does.
pub spec fn is_search_for(found: Clue?, topic: Topic, views: Views) -> Bool {
  match found {
    some(clue) => clue.topic() == topic and applies(clue, views)
    none => every clue: Clue { clue.topic() != topic or not applies(clue, views) }
  }
}

spec fn shows(sightings: [Sighting], number: Int) -> Bool {
  1 <= number <= sightings.size and sightings[number - 1].blocked_at is none
}

spec fn hides(sightings: [Sighting], number: Int) -> Bool {
  1 <= number <= sightings.size and sightings[number - 1].blocked_at is not none
}

pub spec fn shows_in_both(views: Views, number: Int) -> Bool {
  shows(views.sketch, number) and shows(views.guess, number)
}

// Whether two summits show in both views, and b isn't to the left of a in the sketch.
pub spec fn are_paired(views: Views, a: Int, b: Int) -> Bool {
  a != b and shows_in_both(views, a) and shows_in_both(views, b) and gap(views.sketch, a, b) >= 0.0
}

spec fn across(sightings: [Sighting], number: Int) -> F64 {
  sightings.get(number - 1)?.across else 0.0
}

spec fn rise(sightings: [Sighting], number: Int) -> F64 { sightings.get(number - 1)?.rise else 0.0 }

// How far summit b is to the right of summit a.
spec fn gap(sightings: [Sighting], a: Int, b: Int) -> F64 {
  across(sightings, b) - across(sightings, a)
}

spec fn widening(views: Views, a: Int, b: Int) -> F64 {
  gap(views.sketch, a, b) - gap(views.guess, a, b).abs()
}

spec fn place(views: Views, number: Int) -> Point {
  views.sketch.get(number - 1)?.summit.node.point() else vec2(0.0, 0.0)
}

// How many meters a spot is from the line through two summits.
pub spec fn from_line(views: Views, spot: Spot, a: Int, b: Int) -> F64 {
  along = place(views, b) - place(views, a)
  (spot.point() - place(views, a)).cross(along).abs() / along.length()
}

// Whether one spot is farther from that line than another is, by over a billionth of a meter.
spec fn is_farther_off(views: Views, far: Spot, near: Spot, a: Int, b: Int) -> Bool {
  from_line(views, far, a, b) - from_line(views, near, a, b) > 1e-9
}

// Whether one look is at least 1.1 times another, to nine places.
spec fn towers(high: F64, low: F64) -> Bool {
  high > low and (high / low * 1e9).round() / 1e9 >= 1.1
}

// The angle between a summit's two places, to nine places. The view spans 1.92 radians.
spec fn degrees_moved(views: Views, number: Int) -> F64 {
  share = (across(views.sketch, number) - across(views.guess, number)).abs()
  ((share * 1.92).to_degrees() * 1e9).round() / 1e9
}

spec fn has_moved(views: Views, number: Int) -> Bool {
  shows_in_both(views, number) and degrees_moved(views, number) >= 2.0
}

// Whether no summit that has moved has moved farther than this one.
pub spec fn has_moved_most(views: Views, number: Int) -> Bool {
  every other: Int {
    if has_moved(views, other) { degrees_moved(views, other) <= degrees_moved(views, number) }
  }
}

pub proof fn the_plainest_clue_is_true(clue: Clue, views: Views) {
  require is_plainest(clue, views)
  claim is_true(clue, views)

  match clue {
    :closer_in | :farther_out => { prove not applies(:spot_on, views) }
    :swapped(a, b) => {
      a_gap_has_the_right_sign(across(views.sketch, a), across(views.sketch, b))
      a_gap_has_the_right_sign(across(views.guess, a), across(views.guess, b))
    }
    :farther_apart(a, b, _) | :closer_together(a, b, _) =>
      a_widening_has_the_right_sign(gap(views.sketch, a, b), gap(views.guess, a, b))
    :much_the_same => {
      prove every n in 1..=views.sketch.size {
        shows(views.sketch, n) == shows(views.guess, n) and not has_moved(views, n)
      } by {
        prove not applies(:farther_left(n), views) and not applies(:farther_right(n), views)
        prove not applies(:hidden_in_sketch(n), views) and not applies(:hidden_from_guess(n), views)
      }
    }
    else => {}
  }
}

proof fn a_gap_has_the_right_sign(from: F64, to: F64) {
  claim if to - from > 0.01 { from < to }
  claim if to - from < -0.01 { from > to }
}

proof fn a_widening_has_the_right_sign(sketched: F64, guessed: F64) {
  claim if sketched >= 0.0 and sketched - guessed.abs() >= 0.01 { sketched.abs() > guessed.abs() }
  claim if sketched >= 0.0 and sketched - guessed.abs() <= -0.01 { sketched.abs() < guessed.abs() }
}

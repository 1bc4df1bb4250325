// Picks one clue that tells the sketch from the view at a guess, for the player to use next time.
import ./island { Island }
import ./sighting { Sighting, sightings_from }
import ./voyage { Fix, bullseye }

// A gap between summits, or a change in one, is too small to notice under this share of the view.
const noticeable = 0.01

// A summit looks plainly taller from one spot if it looks at least this many times as tall.
const plainly_taller = 1.1

// A summit, as it's seen in the sketch and from the guess.
data Compared { number: Int, sketched: Sighting, guessed: Sighting }

// Two summits that show in both views, and how far the sketch's right one is from its left one.
// If they're exactly in line in the sketch, each is the left one of a pair.
data Pair { left: Int, right: Int, sketched_gap: F64, guessed_gap: F64 }

// The plainest clues are tried first.
pub fn lesson_for(island: Island, fix: Fix) -> Text {
  if fix.meters_off() <= bullseye { return "You read the rings like a surveyor." }

  from_guess = sightings_from(island, fix.guess)
  summits = sightings_from(island, fix.answer).map(sketched => {
    number = sketched.summit.number
    Compared { number, sketched, guessed: from_guess[number - 1] }
  })

  shown = summits.filter(it => not it.sketched.is_hidden() and not it.guessed.is_hidden())
  pairs = pairs_of(shown)
  range_clue(fix)
    else order_clue(pairs)
    else hiding_clue(summits)
    else gap_clue(pairs)
    else height_clue(shown)
    else "The summits stand much the same from both spots, so the clue was in the slopes below them."
}

fn pairs_of(shown: [Compared]) -> List<Pair> {
  var pairs = List<Pair>()
  for left in shown {
    for right in shown {
      sketched_gap = right.sketched.across - left.sketched.across
      guessed_gap = right.guessed.across - left.guessed.across
      if sketched_gap >= 0.0 and left.number != right.number {
        pairs.push(Pair { left: left.number, right: right.number, sketched_gap, guessed_gap })
      }
    }
  }

  pairs
}

// This applies if at least four fifths of the miss was in the distance from the island.
fn range_clue(fix: Fix) -> Text? {
  too_far = fix.guess.range - fix.answer.range
  if too_far.abs() * 5 < fix.meters_off() * 4 { return none }
  if too_far > 0 {
    "You had the right side, but the island looms larger in the sketch, so the sailor was closer in."
  } else {
    "You had the right side, but the island is smaller in the sketch, so the sailor was farther out."
  }
}

fn order_clue(pairs: [Pair]) -> Text? {
  swapped = pairs.filter(it => it.sketched_gap > noticeable and it.guessed_gap < -noticeable)
  pair = try swapped.max_by(it => it.sketched_gap)
  "In the sketch, summit {pair.left} is left of {pair.right}. From your guess it's on the right, "
    + "so you were on the wrong side of the line through them."
}

fn hiding_clue(summits: [Compared]) -> Text? {
  summit = try summits.first_where(it => it.sketched.is_hidden() != it.guessed.is_hidden())
  if summit.sketched.is_hidden() {
    "In the sketch, nearer ground hides summit {summit.number}. From your guess it can be seen."
  } else {
    "Summit {summit.number} can be seen in the sketch. From your guess, nearer ground hides it."
  }
}

fn Pair.widening(self) -> F64 { @sketched_gap - @guessed_gap.abs() }

fn gap_clue(pairs: [Pair]) -> Text? {
  pair = try pairs.max_by(it => it.widening().abs())
  if pair.widening().abs() < noticeable { return none }
  how = if pair.widening() > 0.0 { "farther apart" } else { "closer together" }
  "Summits {pair.left} and {pair.right} are {how} in the sketch than from your guess. "
    + "A gap closes as you near the line through them."
}

// The taller of a summit's two looks, over the lower. It's rounded to nine places, so that a
// float's last digits can't break a tie, or put an exact 1.1 under the limit.
fn Compared.height_ratio(self) -> F64 {
  ratio = max(@sketched.rise, @guessed.rise) / min(@sketched.rise, @guessed.rise)
  (ratio * 1e9).round() / 1e9
}

// The summits are in order of their numbers, so a tie goes to the lower one.
fn height_clue(shown: [Compared]) -> Text? {
  summit = try shown.max_by(it => it.height_ratio())
  if summit.height_ratio() < plainly_taller { return none }
  is_taller = summit.sketched.rise > summit.guessed.rise
  (how, place) = if is_taller { ("taller", "nearer to") } else { ("lower", "farther from") }
  "Summit {summit.number} looks {how} in the sketch than from your guess, "
    + "so the sailor was {place} it."
}

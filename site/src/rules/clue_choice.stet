// Picks one clue that tells the sketch from the view at a guess, for the player to use next time.
// clue_spec.stet says what each clue means, and clue_words.stet how it's told.
import ./clue_spec {
  Advice, Clue, Views, the_plainest_clue_is_true, is_plainest, are_paired, is_search_for, is_true,
  from_line, has_moved_most, shows_in_both,
}
import ./island { Island }
import ./sight { field_of_view }
import ./sighting { Sighting }
import ./ties { hair, to_nine_places }
import ./voyage { Fix, bullseye }
import ./waters { Spot }

// A gap between summits, or a change in one, is too small to notice under this share of the view.
const noticeable = 0.01

// A summit looks plainly taller from one spot if it looks at least this many times as tall.
const plainly_taller = 1.1

// A summit has plainly moved if its two places in the view are at least this many degrees apart.
const plainly_moved = 2.0

// The numbers of two summits that show in both views, as they stand in the sketch.
data Pair { left: Int, right: Int }

pub fn clue_for(island: Island, fix: Fix) -> Clue {
  claim is_plainest(result, Views(island, fix))
  claim is_true(result, Views(island, fix))

  views = Views(island, fix)
  if views.fix.meters_off() <= bullseye { return :spot_on }
  clue = range_clue(views.fix)
    else order_clue(views)
    else hiding_clue(views)
    else gap_clue(views)
    else height_clue(views)
    else shift_clue(views)
    else :much_the_same
  proof the_plainest_clue_is_true(clue, views)
  clue
}

// This applies if at least four fifths of the miss was in the distance from the island.
fn range_clue(fix: Fix) -> Clue? {
  too_far = fix.guess.range - fix.answer.range
  if too_far.abs() * 5 < fix.meters_off() * 4 { return none }
  if too_far > 0 { :closer_in } else { :farther_out }
}

fn shown_in_both(views: Views) -> List<Int> {
  claim every number: Int { result.has(number) == shows_in_both(views, number) }

  var shown = List<Int>()
  for i, sketched in views.sketch {
    if not sketched.is_hidden() and not views.guess[i].is_hidden() { shown.push(i + 1) }
  }

  shown
}

fn Pair.gap_in(self, sightings: [Sighting]) -> F64 {
  sightings[@right - 1].across - sightings[@left - 1].across
}

// If two summits are exactly in line in the sketch, each is the left one of a pair.
fn pairs_of(views: Views) -> List<Pair> {
  claim every pair: Pair { result.has(pair) == are_paired(views, pair.left, pair.right) }

  every_pair(shown_in_both(views))
    .filter(it => it.left != it.right and it.gap_in(views.sketch) >= 0.0)
}

fn every_pair(numbers: [Int]) -> List<Pair> {
  claim every pair: Pair {
    result.has(pair) == (numbers.has(pair.left) and numbers.has(pair.right))
  }

  numbers.flat_map(left => numbers.map(right => Pair { left, right }))
}

fn order_clue(views: Views) -> Clue? {
  claim is_search_for(result, :order, views)

  swapped = pairs_of(views)
    .filter(it => it.gap_in(views.sketch) > noticeable and it.gap_in(views.guess) < -noticeable)
  pair = try swapped.max_by(it => it.gap_in(views.sketch))
  :swapped(pair.left, pair.right)
}

fn hiding_clue(views: Views) -> Clue? {
  claim is_search_for(result, :hiding, views)

  for i, sketched in views.sketch {
    if sketched.is_hidden() == views.guess[i].is_hidden() { continue }
    return if sketched.is_hidden() { :hidden_in_sketch(i + 1) } else { :hidden_from_guess(i + 1) }
  }

  none
}

fn Pair.widening(self, views: Views) -> F64 { @gap_in(views.sketch) - @gap_in(views.guess).abs() }

fn gap_clue(views: Views) -> Clue? {
  claim is_search_for(result, :gap, views)

  changed = pairs_of(views).filter(it => it.widening(views).abs() >= noticeable)
  pair = try changed.max_by(it => it.widening(views).abs())
  prove changed.has(pair) and are_paired(views, pair.left, pair.right)
  prove pair.widening(views).abs() >= noticeable
  (sailor, player) =
    (pair.meters_to_line(views, views.fix.answer), pair.meters_to_line(views, views.fix.guess))
  if pair.widening(views) > 0.0 {
    :farther_apart(pair.left, pair.right, advice_for(sailor, player))
  } else {
    :closer_together(pair.left, pair.right, advice_for(player, sailor))
  }
}

fn Pair.meters_to_line(self, views: Views, spot: Spot) -> F64 {
  claim identical(result, from_line(views, spot, @left, @right))

  start = views.sketch[@left - 1].summit.node.point()
  along = views.sketch[@right - 1].summit.node.point() - start
  (spot.point() - start).cross(along).abs() / along.length()
}

// Takes the meters to the line from the spot with the wider gap, and from the other. A gap of under
// 90° can only be wider from farther off the line, or from nearer to the pair.
fn advice_for(from_wider: F64, from_narrower: F64) -> Advice {
  if from_wider - from_narrower > hair { :line } else { :distance }
}

// The taller of a summit's two looks, over the lower.
fn height_ratio(views: Views, number: Int) -> F64 {
  (sketched, guessed) = (views.sketch[number - 1].rise, views.guess[number - 1].rise)
  ratio = if sketched > guessed {
    sketched / guessed
  } else if guessed > sketched {
    guessed / sketched
  } else {
    1.0
  }

  to_nine_places(ratio)
}

// The summits are in order of their numbers, so a tie goes to the lower one.
fn height_clue(views: Views) -> Clue? {
  claim is_search_for(result, :height, views)

  changed = shown_in_both(views).filter(it => height_ratio(views, it) >= plainly_taller)
  number = try changed.max_by(it => height_ratio(views, it))
  is_taller = views.sketch[number - 1].rise > views.guess[number - 1].rise
  if is_taller { :taller(number) } else { :lower(number) }
}

// How many degrees apart a summit's two places in the view are.
fn shift(views: Views, number: Int) -> F64 {
  share = (views.sketch[number - 1].across - views.guess[number - 1].across).abs()
  to_nine_places((share * field_of_view).to_degrees())
}

// As with height, a tie goes to the lower number.
fn shift_clue(views: Views) -> Clue? {
  claim is_search_for(result, :shift, views)
  claim if result is some(:farther_left(named) | :farther_right(named)) {
    has_moved_most(views, named)
  }

  moved = shown_in_both(views).filter(it => shift(views, it) >= plainly_moved)
  number = try moved.max_by(it => shift(views, it))
  is_left = views.sketch[number - 1].across < views.guess[number - 1].across
  if is_left { :farther_left(number) } else { :farther_right(number) }
}

import ./clue_choice { clue_for }
import ./itinerary { Leg, puzzle_for }
import ./shapes { spot_at }
import ./voyage { Fix }

// The proofs stop at the choice of clue, so each one's words are read back in full.
test "each clue has its own words, with its summits in the right places" {
  expect words_for(:spot_on) == "You read the rings like a surveyor."
  expect words_for(:closer_in)
    == "You had the right side, but the island looms larger in the sketch, "
      + "so the sailor was closer in."
  expect words_for(:farther_out)
    == "You had the right side, but the island is smaller in the sketch, "
      + "so the sailor was farther out."
  expect words_for(:swapped(5, 2))
    == "In the sketch, summit 5 is left of 2. From your guess it's on the right, "
      + "so you were on the wrong side of the line through them."
  expect words_for(:hidden_in_sketch(3))
    == "In the sketch, nearer ground hides summit 3. From your guess it can be seen."
  expect words_for(:hidden_from_guess(4))
    == "Summit 4 can be seen in the sketch. From your guess, nearer ground hides it."
  expect words_for(:farther_apart(6, 1, :line))
    == "Summits 6 and 1 are farther apart in the sketch than from your guess. "
      + "A gap closes as you near the line through them."
  expect words_for(:closer_together(2, 3, :line))
    == "Summits 2 and 3 are closer together in the sketch than from your "
      + "guess. A gap closes as you near the line through them."
  expect words_for(:farther_apart(6, 1, :distance))
    == "Summits 6 and 1 are farther apart in the sketch than from your guess, "
      + "so the sailor was nearer to the pair."
  expect words_for(:closer_together(2, 3, :distance))
    == "Summits 2 and 3 are closer together in the sketch than from your guess, "
      + "so the sailor was farther from the pair."
  expect words_for(:taller(2))
    == "Summit 2 looks taller in the sketch than from your guess, so the sailor was nearer to it."
  expect words_for(:lower(5))
    == "Summit 5 looks lower in the sketch than from your guess, so the sailor was farther from it."
  expect words_for(:farther_left(3))
    == "Summit 3 stands farther left in the sketch than from your guess. "
      + "The view always faces the middle of the island."
  expect words_for(:farther_right(2))
    == "Summit 2 stands farther right in the sketch than from your guess. "
      + "The view always faces the middle of the island."
  expect words_for(:much_the_same)
    == "The summits stand much the same from both spots, so the clue was in the slopes below them."
}

test "a line is ruled just if the clue speaks of one, through the two summits that it names" {
  puzzle = puzzle_for(7, each(Leg.first, Leg.fifth))
  for degrees in 0..360 by 2 {
    fix = Fix { guess: spot_at(degrees), answer: puzzle.answer, looks: 1 }
    clue = clue_for(puzzle.island, fix)
    (words, line) = (words_for(clue), line_for(clue, puzzle.island))
    expect (line is not none) == words.contains("the line through them")
    (left, right) = line else continue
    expect words.starts_with("In the sketch, summit {left.number} is left of {right.number}.")
      or words.starts_with("Summits {left.number} and {right.number} are")
  }
}

// How a clue is told: its words, and the line that they speak of.
import ./clue_spec { Advice, Clue }
import ./island { Island, Summit }

pub fn words_for(clue: Clue) -> Text {
  match clue {
    :spot_on => "You read the rings like a surveyor."
    :closer_in => size_words("looms larger", "closer in")
    :farther_out => size_words("is smaller", "farther out")
    :swapped(left, right) =>
      "In the sketch, summit {left} is left of {right}. From your guess it's "
        + "on the right, so you were on the wrong side of the line through them."
    :hidden_in_sketch(number) =>
      "In the sketch, nearer ground hides summit {number}. From your guess it can be seen."
    :hidden_from_guess(number) =>
      "Summit {number} can be seen in the sketch. From your guess, nearer ground hides it."
    :farther_apart(left, right, advice) =>
      gap_words(left, right, advice, "farther apart", "nearer to")
    :closer_together(left, right, advice) =>
      gap_words(left, right, advice, "closer together", "farther from")
    :taller(number) => height_words(number, "taller", "nearer to")
    :lower(number) => height_words(number, "lower", "farther from")
    :farther_left(number) => shift_words(number, "left")
    :farther_right(number) => shift_words(number, "right")
    :much_the_same => "The summits stand much the same from both spots, "
      + "so the clue was in the slopes below them."
  }
}

fn size_words(how: Str, place: Str) -> Text {
  "You had the right side, but the island {how} in the sketch, so the sailor was {place}."
}

fn gap_words(left: Int, right: Int, advice: Advice, how: Str, place: Str) -> Text {
  opening = "Summits {left} and {right} are {how} in the sketch than from your guess"
  match advice {
    :line => "{opening}. A gap closes as you near the line through them."
    :distance => "{opening}, so the sailor was {place} the pair."
  }
}

fn height_words(number: Int, how: Str, place: Str) -> Text {
  "Summit {number} looks {how} in the sketch than from your guess, so the sailor was {place} it."
}

fn shift_words(number: Int, side: Str) -> Text {
  "Summit {number} stands farther {side} in the sketch than from your guess. "
    + "The view always faces the middle of the island."
}

// The two summits, if the clue's words speak of the line through them.
pub fn line_for(clue: Clue, island: Island) -> (Summit, Summit)? {
  match clue {
    :swapped(left, right)
      | :farther_apart(left, right, :line)
      | :closer_together(left, right, :line) =>
        (island.summits[left - 1], island.summits[right - 1])
    else => none
  }
}

import ./shapes { Cone, island_of, spot_at, twin_peaks }
import ./waters { Spot }

fn lesson(guess: Spot, answer: Spot) -> Text {
  lesson_for(twin_peaks(), Fix { guess, answer, looks: 1 })
}

expect lesson(spot_at(181), spot_at(180)) == "You read the rings like a surveyor."

test "a guess on the right bearing is told about the island's size" {
  expect lesson(spot_at(180, range: 3400), spot_at(180)).ends_with("closer in.")
  expect lesson(spot_at(180, range: 2600), spot_at(180)).ends_with("farther out.")
}

test "a guess on the far side is told about the summits' order" {
  expect lesson(spot_at(0), spot_at(180)).starts_with("In the sketch, summit 1 is left of 2.")
  expect lesson(spot_at(180), spot_at(0)).starts_with("In the sketch, summit 2 is left of 1.")
}

test "a summit that shows in only one of the views is pointed out" {
  expect lesson(spot_at(200), spot_at(270))
    .starts_with("In the sketch, nearer ground hides summit 2.")
  expect lesson(spot_at(270), spot_at(200)).starts_with("Summit 2 can be seen in the sketch.")
}

test "with the order right, the clue is the gap" {
  expect lesson(spot_at(120), spot_at(180)).starts_with("Summits 1 and 2 are farther apart")
  expect lesson(spot_at(180), spot_at(120)).starts_with("Summits 1 and 2 are closer together")
}

test "with one summit, only the slopes are left" {
  fix = Fix { guess: spot_at(0), answer: spot_at(90), looks: 1 }
  expect lesson_for(island_of([Cone { height: 500.0 }]), fix).contains("the slopes")
}

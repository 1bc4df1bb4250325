import test_tabs { BrowserTab, css, wait }
import ./rules/fixtures { at_island }
import ./rules/itinerary { puzzle_for }
import ./rules/shapes { spot_at }
import ./rules/truths { modeled_skyline }
import ./rules/voyage { Voyage }
import ./rules/waters { Spot }
import ./testing/chart_pixels { chart_color }
import ./testing/figures { badge_colors, hex }
import ./testing/page_text { caption, heading, tally }
import ./testing/steps {
  follow_link, guess, open_game, place_boat, resume, start_voyage, today, wait_for_frame,
}
import ./testing/view_pixels { faint_plume, has_pin, plume_angle, shows_view_from }

with test_tabs

const slider = "The passage from your guess to the true spot"

fn is_at(tab: BrowserTab, spot: Spot) -> Bool { caption(tab)[0] == "From {spot.describe()}" }

fn shown_likeness(tab: BrowserTab) -> F64 {
  figure = tab.texts(css(".likeness strong"))[0].replace("%", "")
  figure.to_float() else panic("the likeness is a number")
}

test "the boat sails from the guess to the true spot, and the skyline changes with it" {
  set_time_limit(2m)
  tab = start_voyage()
  puzzle = puzzle_for(today, :first)
  wrong = puzzle.answer.moved(clockwise: -1600)
  guess(tab, wrong)
  wait_for_frame()
  expect shows_view_from(tab, puzzle.island.terrain, wrong)
  mark = puzzle.answer.point()
  expect hex(chart_color(tab, "#marks", mark.x, mark.y)) == "#c22f1c"

  wait(5s)
  expect not is_at(tab, wrong) and not is_at(tab, puzzle.answer)
  wait(5s)
  expect is_at(tab, puzzle.answer) and shown_likeness(tab) == 100.0
  expect hex(chart_color(tab, "#marks", wrong.point().x, wrong.point().y)) == "#f8f1e0"
  expect shows_view_from(tab, puzzle.island.terrain, puzzle.answer)

  tab.click("Sail it again")
  expect is_at(tab, wrong)
}

test "each summit has the same badge on the chart and in the view, all through the passage" {
  set_time_limit(2m)
  tab = start_voyage()
  puzzle = puzzle_for(today, :first)
  wrong = puzzle.answer.moved(clockwise: -1600)
  guess(tab, wrong)
  for quarter in reverse 0..=4 {
    tab.type(slider, "{quarter * 250}")
    wait(2s)
    boat = wrong.moved(clockwise: quarter * 400)
    expect shows_view_from(tab, puzzle.island.terrain, boat)
    for i, summit in puzzle.island.summits {
      expect has_pin(tab, summit, boat)
      top = summit.node.point()
      colors = List.filled_by(11, step => chart_color(tab, "#marks", top.x - F64(step * 12), top.y))
      expect colors.any(color => hex(color) == badge_colors[i])
    }
  }
}

test "the red outline is the sketch's skyline, and the percentage is its overlap with the view" {
  tab = start_voyage()
  puzzle = puzzle_for(today, :first)
  guess(tab, spot_at(200))
  wait_for_frame()
  width = tab.bounding_box(css("#overlay")).width
  var both = 0.0, either = 0.0
  for column in 0..100 {
    across = F64(column) / 100.0
    sketched = modeled_skyline(puzzle.island.terrain, puzzle.answer, across)
    guessed = modeled_skyline(puzzle.island.terrain, spot_at(200), across)
    both += min(sketched, guessed)
    either += max(sketched, guessed)
    if sketched > 0.01 {
      expect tab.color_at(css("#overlay"), across * width, (0.42 - sketched) * width).a > 0
    }
  }

  expect shown_likeness(tab).is_near(100.0 * both / either, 1.5)
}

test "steering during the reveal stops the passage, and doesn't change the score" {
  set_time_limit(2m)
  tab = start_voyage()
  guess(tab, puzzle_for(today, :first).answer)
  place_boat(tab, spot_at(300))
  wait(4s)
  expect is_at(tab, spot_at(300))
  tab.press_in(css(".chart"), "enter")
  expect tally(tab) == "Island 1 of 5 · 100 points"
}

test "a passage that's left halfway doesn't move the next island's boat" {
  set_time_limit(2m)
  tab = start_voyage()
  guess(tab, puzzle_for(today, :first).answer.moved(clockwise: 1800))
  wait(2s)
  tab.click("Next island")
  tab.click("Take a look")
  place_boat(tab, spot_at(90))
  wait(2s)
  expect tab.is_visible("Your boat is in the east (90°), 3.0 km out.")
}

// Summit 2 of this island is due north of summit 1, and the sketch is from the east.
test "a guess from the wrong side is told which summits changed places" {
  tab = start_voyage()
  guess(tab, spot_at(270))
  expect caption(tab)[1] == "Left to right: 2, 1 (3 is hidden)"
  expect tab.has_text(css(".clue"), "In the sketch, summit 1 is left of 2.")
  tab.type(slider, "1000")
  expect caption(tab)[1] == "Left to right: 1, 3, 2"
}

test "where the page says that summit 1 steams, the caption at the true spot has it showing" {
  tab = follow_link(55)
  expect tab.has_text(css(".orders"), "Summit 1 is still steaming")
  guess(tab, spot_at(0))
  tab.type(slider, "1000")
  (showing, _) = caption(tab)[1].cut('(')
  expect showing.contains("1")
}

test "the plume rises from behind nearer ground, if the boat is steered there" {
  tab = follow_link(55)
  guess(tab, spot_at(0))
  behind = spot_at(130, range: 3300)
  place_boat(tab, behind)
  wait(2s)
  expect caption(tab)[1] == "Left to right: 2, 3 (1 is hidden)"

  // Summit 1 is 1.1° right of the middle. This looks well above the hill in front, where the plume
  // has thinned.
  summit = puzzle_for(55, :first).island.summits[0]
  angle = plume_angle(tab, summit, behind, higher: 0.06, faintest: faint_plume)
  expect angle?.is_near(1.1, 1.0) == true
}

test "a saved guess is revealed against the spot that it was scored by, even if that has moved" {
  tab = open_game("/?voyage=55")
  fix = `{"guess":{"bearing":0,"range":3000},"answer":{"bearing":1300,"range":3300},"looks":1}`
  tab.store(
    :tab,
    "voyage",
    `{"trip":{"number":55,"looks":1,"is_revealed":true,"log":[` + fix + `]}}`,
  )
  tab.reload()
  tab.type(slider, "1000")
  expect is_at(tab, spot_at(130, range: 3300))
  expect shown_likeness(tab) == 100.0
}

test "the heading changes its words just past 150, 600 and 1,500 m" {
  set_time_limit(3m)
  (tenths, range, words) = each(
    (2150, 3150, "Spot on! 150 m off, for 100 points"),
    (2150, 3160, "Close by. 160 m off, for 99 points"),
    (2265, 3000, "Close by. 600 m off, for 82 points"),
    (2267, 3000, "In the right waters. 610 m off, for 81 points"),
    (2440, 3000, "In the right waters. 1,500 m off, for 46 points"),
    (2442, 3000, "Off course. 1,510 m off, for 45 points"),
  )

  // A pointer can't place the boat this finely, so the guess comes from a save.
  answer = puzzle_for(38, :first).answer
  var trip = Voyage(38)
  expect trip.look(answer) and trip.anchor(Spot { bearing: tenths, range }, answer)
  expect heading(resume(trip)) == words
}

test "a guess from where a summit looks much lower is told so" {
  tab = follow_link(38)
  guess(tab, spot_at(100))
  expect heading(tab) == "Off course. 5,060 m off, for 0 points"
  expect tab.texts(css(".clue"))
    == ["Summit 2 looks taller in the sketch than from your guess, so the sailor was nearer to it."]
}

test "a guess from where a summit has moved across the view is told so" {
  tab = resume(at_island(152, :second))
  guess(tab, Spot { bearing: 2525, range: 2600 })
  expect heading(tab) == "Off course. 2,140 m off, for 20 points"
  expect tab.texts(css(".clue")) == [
    "Summit 1 stands farther left in the sketch than from your guess. "
      + "The view always faces the middle of the island.",
  ]
}

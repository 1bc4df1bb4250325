import test_tabs { BrowserTab, css, role, wait }
import ./rules/fixtures { just_off }
import ./rules/itinerary { Leg, island_name, puzzle_for }
import ./rules/voyage { points_for }
import ./testing/page_text { heading, tally }
import ./testing/steps { anchor_at, guess, look_again, resume, start_voyage, today }
import ./testing/view_pixels { shows_view_from }

with test_tabs

// This scores 100, 90, 0, 100 and 85.
fn finish_voyage() -> BrowserTab {
  answers = Leg.all.map(leg => puzzle_for(today, leg).answer)
  tab = start_voyage()
  for spot in [answers[0], just_off(answers[1]), answers[2].moved(clockwise: 1800), answers[3]] {
    guess(tab, spot)
    tab.click("Next island")
  }

  tab.click("Take a look")
  wait(7s)
  tab.click(look_again)
  anchor_at(tab, answers[4])
  tab.click("Open the logbook")
  tab
}

test "the logbook adds up the voyage, and a new one starts from nothing" {
  set_time_limit(2m)
  tab = finish_voyage()
  across = 2 * puzzle_for(today, :third).answer.range
  expect tab.texts(css(".logbook h2")) == ["Navigator, with 375 of 500 points"]
  expect tab.texts(css(".logbook tbody tr")) == [
    "{island_name(today, :first)} 0 m 1 100",
    "{island_name(today, :second)} 400 m 1 90",
    "{island_name(today, :third)} {across.with_commas()} m 1 0",
    "{island_name(today, :fourth)} 0 m 1 100",
    "{island_name(today, :fifth)} 0 m 2 85",
  ]

  expect not tab.has_text(role(:dialog), "Notes")

  tab.click("Challenge a friend")
  message = tab.copied() else ""
  expect message.contains("375 of 500 points") and message.ends_with("/?voyage=20270301")

  tab.click("New voyage")
  expect tally(tab) == "Island 1 of 5 · 0 points" and tab.count(role(:dialog)) == 0
  expect tab.address() != "/?voyage=20270301"
}

test "an island can be revisited, and that doesn't carry over to the next voyage" {
  set_time_limit(2m)
  tab = finish_voyage()
  puzzle = puzzle_for(today, :second)
  tab.click("Revisit {island_name(today, :second)}")
  wait(4s)
  expect heading(tab) == "Close by. 400 m off, for 90 points"
  expect tally(tab) == "Island 2 of 5 · 375 points"
  expect shows_view_from(tab, puzzle.island.terrain, puzzle.answer)

  tab.click("Open the logbook")
  tab.click("New voyage")
  expect tally(tab) == "Island 1 of 5 · 0 points" and tab.is_visible("Take a look")
}

// Opens the logbook of voyage 38, whose islands have shared these points as evenly as they can.
fn open_logbook_with(total: Int) -> BrowserTab {
  var trip = Voyage(38)
  for i, leg in Leg.all {
    answer = puzzle_for(38, leg).answer
    guess = List
        .filled_by(1800, tenths => answer.moved(clockwise: tenths))
        .first_where(spot => points_for(spot.meters_to(answer), 1) == (total + i) / 5)
      else panic("some guess gets those points")
    expect trip.look(answer) and trip.anchor(guess, answer)
    _ = trip.sail_on()
  }

  tab = resume(trip)
  tab.click("Open the logbook")
  tab
}

test "the rank goes up at 150, 275, 375 and 450 points" {
  set_time_limit(3m)
  (total, rank) = each(
    (149, "Deckhand"),
    (150, "Lookout"),
    (274, "Lookout"),
    (275, "Pilot"),
    (374, "Pilot"),
    (375, "Navigator"),
    (449, "Navigator"),
    (450, "Master surveyor"),
  )
  tab = open_logbook_with(total)
  expect tab.texts(css(".logbook h2")) == ["{rank}, with {total} of 500 points"]
}

test "voyage 38's islands keep their names and their order" {
  set_time_limit(2m)
  expect open_logbook_with(500).texts(css(".logbook tbody button"))
    == ["Skua Isle", "Obsidian Rock", "Lantern Skerry", "Ember Holm", "Petrel Island"]
}

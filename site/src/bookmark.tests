import json
import random
import test_tabs { BrowserTab, css, open_blank_tab, wait }
import ./rules/fixtures { just_off, notes_on }
import ./rules/itinerary { VoyageNumber, puzzle_for }
import ./rules/locker { Locker }
import ./rules/shapes { spot_at }
import ./rules/voyage { Voyage }
import ./testing/page_text { caption, heading, listed_notes, tally }
import ./testing/steps {
  anchor_at, follow_link, guess, look_again, open_game, place_boat, press_keys, reload,
  start_voyage, today, visit,
}
import ./testing/view_pixels { shows_land, shows_view_from }

with test_tabs

test "a link leads to the same islands, even in a tab that was on another voyage" {
  set_time_limit(2m)
  tab = start_voyage()
  visit(tab, "/?voyage=42")
  tab.click("Sail voyage 42")
  tab.click("Take a look")
  wait(1s)
  puzzle = puzzle_for(42, :first)
  expect shows_view_from(tab, puzzle.island.terrain, puzzle.answer)
}

test "a link that names no voyage is ignored" {
  tab = open_game(each("/?voyage=", "/?voyage=-1", "/?voyage=4294967296", "/?voyage=north"))
  expect tab.texts(css(".orders button")) == ["Sail today's voyage", "Random voyage"]
}

test "a reload keeps the score, and doesn't give a look back" {
  set_time_limit(2m)
  tab = start_voyage()
  guess(tab, just_off(puzzle_for(today, :first).answer))
  tab.reload()
  expect heading(tab) == "Close by. 400 m off, for 90 points"

  tab.click("Next island")
  tab.click("Take a look")
  tab.reload()
  expect tally(tab) == "Island 2 of 5 · 90 points"
  expect tab.is_enabled(look_again) and not shows_land(tab)
}

test "sailing a friend's link doesn't lose the voyage that the tab was on" {
  set_time_limit(2m)
  tab = start_voyage()
  guess(tab, just_off(puzzle_for(today, :first).answer))
  tab.visit("/?voyage=42")
  tab.click("Sail voyage 42")
  tab.back()
  tab.reload()
  expect tally(tab) == "Island 1 of 5 · 90 points"
}

test "today's voyage goes on from where it was, if it's chosen again from the first screen" {
  set_time_limit(2m)
  tab = start_voyage()
  guess(tab, just_off(puzzle_for(today, :first).answer))
  tab.visit("/")
  tab.click("Sail today's voyage")
  expect tally(tab) == "Island 1 of 5 · 90 points"
}

// Comes to a voyage by its link, or to today's by the first screen, and sails it if asked to.
fn come_to(tab: BrowserTab, number: VoyageNumber, by_link: Bool) {
  visit(tab, if by_link { "/?voyage={number}" } else { "/" })
  button = if by_link { "Sail voyage {number}" } else { "Sail today's voyage" }
  if tab.is_visible(button) { tab.click(button) }
}

// Makes the next move on the page and in the model.
fn play_on(tab: BrowserTab, edit trip: Voyage) {
  answer = puzzle_for(trip.number, trip.leg()).answer
  if trip.is_revealed {
    tab.click("Next island")
    expect trip.sail_on()
  } else if trip.is_guessing() {
    anchor_at(tab, just_off(answer))
    expect trip.anchor(just_off(answer), answer)
  } else {
    tab.click("Take a look")
    expect trip.look(answer)
  }
}

test "however a tab goes between voyages, each is just as it was, unless the player left it" {
  set_time_limit(5m)

  // Between them, these seeds come back by both routes, and both after leaving and without it.
  var rng = random.new(each(2, 3)), trips = Map<VoyageNumber, Voyage>()
  tab = open_blank_tab()
  for _ in 0..9 {
    number = u32([today, 42, 43][rng.below(3)])
    come_to(tab, number, number != today or rng.below(2) == 0)
    edit trip = trips.get_or_insert(number, Voyage(number))
    expect tally(tab) == "Island {trip.leg().number()} of 5 · {90 * trip.log.size} points"
    expect tab.is_visible("Drop anchor") == trip.is_guessing()
    expect tab.is_visible("Next island") == trip.is_revealed
    play_on(tab, edit trip)
    if rng.below(5) == 0 {
      tab.click("Leave the voyage")
      tab.click("Leave")
      trip = Voyage(number)
    }
  }
}

test "going back to an earlier page of a voyage doesn't undo a guess" {
  set_time_limit(2m)
  tab = start_voyage()
  come_to(tab, today, false)
  guess(tab, just_off(puzzle_for(today, :first).answer))
  tab.back()
  expect tally(tab) == "Island 1 of 5 · 90 points"
}

// A test's Back always loads the page afresh, so the open page plays the one in the browser's
// cache. It sleeps while a later page saves this.
fn save_from_a_later_page(tab: BrowserTab, locker: Locker) {
  tab.store(:tab, "voyage", json.encode(locker), is_heard: false)
}

// A woken page reads its slot again. A test can only cause that by a write to the same key in an
// area that tabs share.
fn wake(tab: BrowserTab) { tab.store(:local, "voyage", "{Random.below(1_000_000)}") }

fn locker_of(trip: Voyage) -> Locker {
  var locker = Locker()
  locker.keep(trip)
  locker
}

test "a page that Back wakes shows the guess that a later page made, and so does a reload" {
  set_time_limit(2m)
  tab = follow_link(38)
  tab.click("Take a look")
  var later = Voyage(38)
  expect later.look(spot_at(215)) and later.anchor(spot_at(215), spot_at(215))
  save_from_a_later_page(tab, locker_of(later))
  expect tab.is_visible("Drop anchor")

  wake(tab)
  for _ in 0..2 {
    expect heading(tab) == "Spot on! 0 m off, for 100 points"
    expect tally(tab) == "Island 1 of 5 · 100 points"
    tab.reload()
  }
}

test "a page that Back wakes doesn't offer an island of a voyage that a later page has left" {
  set_time_limit(2m)
  tab = follow_link(38)
  tab.click("Take a look")
  save_from_a_later_page(tab, Locker())
  wake(tab)
  expect not tab.is_visible("Drop anchor") and tab.is_visible("Sail voyage 38")
}

// Voyage 38 at its start, and then after each move. Its first island gets two looks.
fn moments() -> List<Voyage> {
  var trip = Voyage(38), trips: List<Voyage> = [Voyage(38)]
  answer = spot_at(215)
  for _ in 0..6 {
    looks = if trip.leg() == :first { 2 } else { 1 }
    expect trip.sail_on()
      or (trip.looks < looks and trip.look(answer))
      or trip.anchor(answer, answer)
    trips.push(trip)
  }

  trips
}

fn expect_at(tab: BrowserTab, trip: Voyage?) {
  expect json.decode<Locker>(tab.stored(:tab, "voyage") else "").find(38) == trip
  expect tab.is_visible("Sail voyage 38") == (trip is none)
  kept = trip else return
  expect tally(tab) == "Island {kept.leg().number()} of 5 · {kept.total()} points"
  expect tab.is_visible("Take a look") == (kept.looks == 0)
  expect tab.is_visible("Drop anchor") == kept.is_guessing()
  expect tab.is_visible("Next island") == kept.is_revealed
  if kept.is_guessing() { expect tab.is_enabled(look_again) == (kept.looks == 1) }
}

test "wherever a page slept, it wakes to what a later page saved, and leaves that as it was" {
  set_time_limit(5m)

  // The voyage is none before it's sailed, and once it's left. A voyage that was left can be sailed
  // again, so any of these may follow any other.
  states: List<Voyage?> = [none] + moments().map(trip => some(trip))
  tab = open_game("/?voyage=38")
  for i, first in states {
    for second in states[i + 1..] {
      for later in [second, first] {
        save_from_a_later_page(tab, later.map(trip => locker_of(trip)) else Locker())
        wake(tab)
        expect_at(tab, later)
      }
    }
  }
}

test "a page that moves before it has heard of a later guess doesn't save over it" {
  set_time_limit(2m)
  trips = moments()
  (slept, button) = each((0, "Take a look"), (1, look_again), (1, "Drop anchor"))
  tab = steps.resume(trips[slept])
  place_boat(tab, spot_at(0))
  save_from_a_later_page(tab, locker_of(trips[3]))
  tab.click(button)
  expect_at(tab, trips[3])
}

test "a page that Back wakes has a later page's notes, and can't change them after its anchor" {
  set_time_limit(2m)
  var later = moments()[1]
  tab = steps.resume(later)
  later.set_notes(notes_on(puzzle_for(38, :first).island, ["2 left of 1"]))
  save_from_a_later_page(tab, locker_of(later))
  wake(tab)
  expect listed_notes(tab) == ["2 left of 1"]

  expect later.anchor(spot_at(215), spot_at(215))
  save_from_a_later_page(tab, locker_of(later))
  press_keys(tab, each("3 l 2", "backspace"))
  expect_at(tab, later)
}

test "a page whose moves couldn't be saved still has them when it wakes" {
  set_time_limit(2m)
  tab = open_game("/?voyage=38")
  is_full_from_the_start = each(true, false)
  tab.set_storage_full(is_full_from_the_start)
  tab.click("Sail voyage 38")
  tab.set_storage_full(true)
  guess(tab, spot_at(215))
  tab.set_storage_full(false)
  wake(tab)
  expect heading(tab) == "Spot on! 0 m off, for 100 points"
}

// This puzzle's spot really did move, from here, when summit 1 had to show in a steaming sketch.
test "if a puzzle moves after a glimpse, the next look, the score and the reveal keep the old spot" {
  set_time_limit(2m)
  (puzzle, glimpsed) = (puzzle_for(55, :first), spot_at(130, range: 3300))
  expect puzzle.answer.meters_to(glimpsed) > 1000
  tab = follow_link(55)
  tab.click("Take a look")
  kept = tab.stored(:tab, "voyage") else ""
  tab.store(:tab, "voyage", kept.replace(json.encode(puzzle.answer), json.encode(glimpsed)))
  reload(tab)

  tab.click(look_again)
  wait(1s)
  expect shows_view_from(tab, puzzle.island.terrain, glimpsed)
  anchor_at(tab, just_off(glimpsed))
  expect heading(tab) == "Close by. 400 m off, for 75 points with −15 for looking again"
  wait(4s)
  expect caption(tab)[0] == "From the southeast (130°), 3.3 km out"
  expect tab.texts(css(".likeness strong")) == ["100%"]
}

test "a voyage that was saved without its glimpse's spot is scored against the puzzle's" {
  tab = open_blank_tab()
  tab.store(:tab, "voyage", `{"trip":{"number":42,"log":[],"looks":1,"is_revealed":false}}`)
  tab.visit("/?voyage=42")
  anchor_at(tab, just_off(puzzle_for(42, :first).answer))
  expect heading(tab) == "Close by. 400 m off, for 90 points"
}

test "a saved voyage that breaks the rules isn't taken up" {
  tab = open_blank_tab()
  tab.store(:tab, "voyage", `{"trip":{"number":42,"log":[],"looks":1,"is_revealed":true}}`)
  tab.visit("/?voyage=42")
  expect tab.is_visible("Sail voyage 42")
  tab.store(:tab, "voyage", `{"trip":{"number":42,"log":[],"looks":1,"is_revealed":false}}`)
  tab.reload()
  expect tab.is_visible("Drop anchor")
}

test "leaving asks first, and then forgets the voyage and its glimpse" {
  set_time_limit(2m)
  tab = start_voyage()
  tab.click("Take a look")
  tab.click("Leave the voyage")
  tab.click("Stay")
  expect tab.is_visible("Drop anchor")

  tab.click("Leave the voyage")
  tab.click("Leave")
  expect caption(tab) == ["From the south (180°), 3.0 km out", "Left to right: 3, 2, 1, 4"]
  expect tab.address() == "/"
  tab.visit("/?voyage={today}")
  expect tab.is_visible("Sail voyage {today}")
}

// The site may be in any folder. A test can only serve it at the top, so this names the file.
test "leaving a voyage keeps the path that the page was opened at" {
  set_time_limit(2m)
  tab = open_game("/index.html?voyage=42")
  tab.click("Sail voyage 42")
  tab.click("Leave the voyage")
  tab.click("Leave")
  expect tab.address() == "/index.html"
}

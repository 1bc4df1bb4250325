// What a player can see on a phone that's held sideways.
import test_tabs { BrowserTab, css, wait }
import ./rules/fixtures { at_island, varied_fixes }
import ./rules/shapes { spot_at }
import ./testing/page_text { heading }
import ./testing/screens {
  Screen, boxes_of, buttons, expect_dialog_buttons_in_sight, expect_in_sight,
  expect_readable_in_one_press, laptop, pictures, resize, result_and_clue, reveal_words,
  sideways_phone, small_sideways_phone, upright_phone,
}
import ./testing/steps { guess, look_again, open_game, place_boat, resume, wait_for_frame }

with test_tabs

// A click would scroll to its button, so this has to come before each one.
fn expect_playable(tab: BrowserTab, screen: Screen) {
  wait_for_frame()
  expect_in_sight(tab, screen, pictures + [buttons])
  if screen.width >= 750 { expect tab.bounding_box(css("#sky")).width >= 300.0 }
}

// The buttons are beside the words. Reading to the end loses neither the result nor the view, which
// the slider changes.
fn expect_readable_with_the_view(tab: BrowserTab, screen: Screen) {
  row = tab.bounding_box(css(buttons))
  expect not boxes_of(tab, reveal_words).any(box => box.overlaps(row))
  expect_readable_in_one_press(tab, screen, by_mouse: true)
  expect_in_sight(tab, screen, pictures + reveal_words)
}

test "each button is in sight when its turn comes, with the view, the chart and the heights" {
  set_time_limit(2m)
  screen = each(sideways_phone, small_sideways_phone)
  tab = open_game("/?voyage=38")
  resize(tab, screen)
  for button in ["Sail voyage 38", "Take a look", "Drop anchor", "Next island"] {
    if button == "Drop anchor" {
      expect_playable(tab, screen)
      place_boat(tab, spot_at(100))
    }

    expect_playable(tab, screen)
    tab.click(button)
    wait(1s)
  }

  expect_playable(tab, screen)
}

test "the result and a long clue are in sight at 844 by 390, and can be reached at 667 by 375" {
  set_time_limit(2m)
  screen = each(sideways_phone, small_sideways_phone)
  tab = resume(at_island(7, :fifth))
  resize(tab, screen)
  guess(tab, spot_at(80))
  expect heading(tab) == "Off course. 5,680 m off, for 0 points"
  expect tab.has_text(css(".clue"), "In the sketch, summit 2 is left of 1.")
  expect_playable(tab, screen)
  if screen == sideways_phone { expect_in_sight(tab, screen, result_and_clue) }

  expect_readable_with_the_view(tab, screen)
}

const phones = [
  sideways_phone,
  small_sideways_phone,
  Screen { width: 640, height: 360 },
  Screen { width: 750, height: 340 },
  Screen { width: 956, height: 440 },
]

// Turns to each phone, and then scrolls to the end of the words.
fn expect_all_within_reach(tab: BrowserTab) {
  for screen in phones {
    resize(tab, screen)
    tab.scroll_by(css("#sky"), 0.0, -2000.0)
    expect_playable(tab, screen)
    if tab.count(css("#result")) == 1 { expect_readable_with_the_view(tab, screen) }

    tab.scroll_by(css("#sky"), 0.0, 2000.0)
    wait_for_frame()
    expect_in_sight(tab, screen, [".orders h2, .orders p"])
  }
}

test "on any sideways phone, the first screen fits, even with the longest link's button" {
  set_time_limit(2m)
  expect_all_within_reach(open_game("/?voyage=4294967295", has_touch: true))
}

test "on any sideways phone, every stage of an island with six summits fits" {
  set_time_limit(5m)
  tab = resume(at_island(7, :fifth), has_touch: true)
  expect_all_within_reach(tab)
  tab.click("Take a look")
  expect_all_within_reach(tab)
  place_boat(tab, spot_at(80))
  wait(6s)
  tab.click(look_again)
  expect_all_within_reach(tab)
  tab.click("Drop anchor")
  expect_all_within_reach(tab)
}

test "clues of every length can be read under a result that counts a second look" {
  set_time_limit(5m)
  for fix in varied_fixes(7) {
    var trip = at_island(7, :fifth)
    expect trip.look(fix.answer) and trip.look(fix.answer)
    expect trip.anchor(fix.guess, fix.answer)
    tab = resume(trip, has_touch: true)
    for screen in [sideways_phone, small_sideways_phone] {
      resize(tab, screen)
      expect_playable(tab, screen)
      if screen == sideways_phone { expect_in_sight(tab, screen, result_and_clue) }

      expect_readable_with_the_view(tab, screen)
    }

    tab.close()
  }
}

test "after scrolling to the end of a reveal, the next island is back in sight" {
  set_time_limit(2m)
  tab = resume(at_island(7, :fourth))
  resize(tab, small_sideways_phone)
  guess(tab, spot_at(80))
  tab.scroll_by(css("#sky"), 0.0, 2000.0)
  wait_for_frame()
  expect tab.bounding_box(css("h1")).y < 0.0
  tab.click("Next island")
  expect_playable(tab, small_sideways_phone)
}

test "the buttons of the logbook, the help and the question about leaving are in sight" {
  set_time_limit(2m)
  screen = each(sideways_phone, small_sideways_phone)
  tab = resume(at_island(7, :fifth), has_touch: true)
  resize(tab, screen)
  guess(tab, spot_at(80))
  for (opener, closer) in [
    ("Open the logbook", "Close"), ("Help", "Got it"), ("Leave the voyage", "Stay"),
  ] {
    wait(1s)
    tab.click(opener)
    wait(1s)
    expect_dialog_buttons_in_sight(tab, screen)
    tab.click(closer)
  }
}

test "a laptop and an upright phone keep their larger view and chart" {
  tab = open_game("/")
  for (screen, across) in [(laptop, 584.0), (upright_phone, 364.4)] {
    resize(tab, screen)
    for part in ["#sky", ".chart"] {
      expect tab.bounding_box(css(part)).width.is_near(across, 0.1)
    }
  }
}

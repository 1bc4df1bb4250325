// What a player can see while making notes, and of their verdicts.
import test_tabs { BrowserTab, css, wait }
import ./rules/fixtures { at_island }
import ./rules/shapes { spot_at }
import ./testing/chart_pixels { is_clear }
import ./testing/page_text { caption, heading, listed_notes, verdicts }
import ./testing/screens {
  Screen, buttons, expect_above_buttons, expect_dialog_buttons_in_sight, expect_in_sight,
  expect_readable_in_one_press, laptop, pictures, resize, result_and_clue, reveal_words,
  sideways_phone, small_sideways_phone, upright_phone,
}
import ./testing/steps {
  buttons_for, look_again, make_notes, open_game, place_boat, press_keys, resume, wait_for_frame,
}
import ./testing/view_pixels { steams_at }

with test_tabs

// These four are as long as notes and verdicts get, and leave no water.
const longest_notes = "5 f 3 6 f 3 6 f 5 6 f 2"

fn expect_notes_in_sight(tab: BrowserTab, screen: Screen) {
  wait_for_frame()
  expect_in_sight(tab, screen, pictures + [buttons, ".notebook button, .remarks"])
}

fn look_at_six_summits(screen: Screen) -> BrowserTab {
  tab = resume(at_island(7, :fifth), has_touch: screen != laptop)
  resize(tab, screen)
  tab.tap("Take a look")
  tab
}

// A reveal begins with its result and its clue in sight, and its verdicts are a press away at most.
fn expect_verdicts_within_reach(tab: BrowserTab, screen: Screen) {
  wait_for_frame()
  expect_in_sight(tab, screen, pictures + result_and_clue + [buttons])
  expect_readable_in_one_press(tab, screen)

  // Only an upright phone scrolls its view away.
  if screen == upright_phone {
    expect_above_buttons(tab, reveal_words)
  } else {
    expect_in_sight(tab, screen, pictures + [buttons])
  }
}

test "four notes are made by touch with the glimpse and the whole ring in sight, and then judged" {
  set_time_limit(5m)
  screen = each(laptop, upright_phone, sideways_phone, small_sideways_phone)
  tab = look_at_six_summits(screen)
  expect_notes_in_sight(tab, screen)
  pad = tab.bounding_box(css(".pad"))
  for words in ["2 left of 1", "1 left of 4", "5 left of 3", "6 left of 2"] {
    for button in buttons_for(words) { tab.tap(button) }
    expect_notes_in_sight(tab, screen)
    expect tab.bounding_box(css(".pad")).y.is_near(pad.y, 0.5)
  }

  expect tab.is_visible("What the sailor saw")
  chart = tab.bounding_box(css(".chart"))
  place_boat(tab, spot_at(80))
  expect_notes_in_sight(tab, screen)
  expect tab.bounding_box(css(".chart")) == chart

  tab.tap("Drop anchor")
  expect heading(tab) == "Off course. 5,680 m off, for 0 points"
  expect verdicts(tab) == [
    "2 left of 1: true",
    "1 left of 4: true",
    "5 left of 3: true (5 and 3 were hidden)",
    "6 left of 2: false (6 was hidden)",
  ]
  expect_verdicts_within_reach(tab, screen)
}

test "the longest notes fit with a refusal, and their verdicts under a second look's result" {
  set_time_limit(5m)
  screen = each(laptop, upright_phone, sideways_phone, small_sideways_phone)
  tab = look_at_six_summits(screen)
  press_keys(tab, "{longest_notes} 1 l 2")
  expect tab.count(css(".refusal")) == 1
  expect_notes_in_sight(tab, screen)
  expect tab.bounding_boxes(css(".notebook button")).all(it => min(it.width, it.height) >= 24.0)
  tab.tap("Remove 6 in front of 3")
  expect listed_notes(tab).size == 3
  expect_notes_in_sight(tab, screen)

  press_keys(tab, "6 f 3")
  wait(7s)
  tab.tap(look_again)
  place_boat(tab, spot_at(80))
  tab.tap("Drop anchor")
  expect_verdicts_within_reach(tab, screen)
}

fn clear_water(tab: BrowserTab) -> List<Bool> {
  List.filled_by(36, i => is_clear(tab, spot_at(10 * i)))
}

test "a second look's plume and caption are in sight with the ring, and the notes are as they were" {
  set_time_limit(5m)
  screen = each(upright_phone, sideways_phone, small_sideways_phone)
  tab = look_at_six_summits(screen)
  make_notes(tab, ["2 left of 1", "1 left of 4"])
  wait(7s)
  water = clear_water(tab)
  expect water.has(true) and water.has(false)

  // The player may have scrolled down to read, while the fog was closed.
  tab.scroll_by(css("#sky"), 0.0, each(0.0, 2000.0))
  tab.tap(look_again)
  wait(1s)
  expect caption(tab)[0] == "Steam marks summit 1" and steams_at(tab, 7, :fifth, 8.0)
  expect_notes_in_sight(tab, screen)
  expect tab.bounding_boxes(css("figcaption span")).count(box => screen.holds(box)) == 2
  expect listed_notes(tab) == ["2 left of 1", "1 left of 4"] and clear_water(tab) == water
}

test "the practice island's notes are in sight too, even beside a link's button" {
  set_time_limit(5m)
  screen = each(laptop, upright_phone, sideways_phone, small_sideways_phone)
  tab = open_game("/?voyage=4294967295", has_touch: screen != laptop)
  resize(tab, screen)
  expect_notes_in_sight(tab, screen)
  press_keys(tab, "3 f 2 2 f 1 1 f 4 3 f 4 3 f 1")
  expect tab.count(css(".refusal")) == 1
  expect_notes_in_sight(tab, screen)
}

test "the help's button is in sight, though the notes have made the help longer" {
  set_time_limit(2m)
  tab = open_game("/")
  tab.click("Help")
  for screen in [laptop, upright_phone] {
    resize(tab, screen)
    wait(1s)
    expect_dialog_buttons_in_sight(tab, screen)
  }
}

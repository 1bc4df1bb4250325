// What a player can see while making notes, and of their verdicts.
import test_tabs { BoundingBox, BrowserTab, css, wait }
import ./rules/fixtures { at_island }
import ./rules/shapes { spot_at }
import ./testing/chart_pixels { is_clear }
import ./testing/page_text { caption, heading, listed_notes, verdicts }
import ./testing/steps {
  buttons_for, look_again, make_notes, open_game, place_boat, press_keys, resume, wait_for_frame,
}
import ./testing/view_pixels { steams_at }

with test_tabs

data Screen { width: Int, height: Int }

const laptop = Screen { width: 1280, height: 720 }
const upright = Screen { width: 390, height: 800 }
const sideways = Screen { width: 844, height: 390 }
const small_sideways = Screen { width: 667, height: 375 }

const pictures = ".lookout .layers, .chart, .summits"
const notebook = ".notebook button, .remarks"
const last_words = ".verdicts li, .passage, .likeness"

// These four are as long as notes and verdicts get, and leave no water.
const longest_notes = "5 f 3 6 f 3 6 f 5 6 f 2"

fn Screen.holds(self, box: BoundingBox) -> Bool {
  0.0 <= box.x <= F64(@width) - box.width and 0.0 <= box.y <= F64(@height) - box.height
}

// Whether these parts, the pictures and the buttons are all on the screen, with none over another.
fn are_in_sight(tab: BrowserTab, screen: Screen, parts: Str) -> Bool {
  wait_for_frame()
  boxes = tab.bounding_boxes(css("{parts}, {pictures}, .lookout figcaption, .orders > .row"))
  not tab.overflows_horizontally(css("html, .notebook button, .orders button"))
    and boxes.all(box => screen.holds(box) and boxes.count(it => it.overlaps(box)) <= 1)
}

fn look_at_six_summits(screen: Screen) -> BrowserTab {
  tab = resume(at_island(7, :fifth), has_touch: screen != laptop)
  tab.resize(screen.width, screen.height)
  tab.tap("Take a look")
  tab
}

// The verdicts are in sight, or the sign leads to them, and it's never over a slider or a clue.
fn expect_verdicts_within_reach(tab: BrowserTab, screen: Screen) {
  expect are_in_sight(tab, screen, "#result, .clue")
  has_more = not are_in_sight(tab, screen, last_words)
  expect tab.is_visible("More to read") == has_more
  if not has_more { return }

  (sign, row) = (tab.bounding_box("More to read"), tab.bounding_box(css(".orders > .row")))
  expect sign.x >= row.x and sign.y >= row.y
  tab.tap("More to read")
  wait_for_frame()
  expect not tab.is_visible("More to read")

  // Only an upright phone scrolls its view away.
  if screen == upright {
    words = tab.bounding_boxes(css(".clue, {last_words}"))
    expect words.all(box => box.y >= 0.0 and box.y + box.height <= row.y)
  } else {
    expect are_in_sight(tab, screen, ".clue, {last_words}")
  }
}

test "four notes are made by touch with the glimpse and the whole ring in sight, and then judged" {
  set_time_limit(5m)
  screen = each(laptop, upright, sideways, small_sideways)
  tab = look_at_six_summits(screen)
  expect are_in_sight(tab, screen, notebook)
  pad = tab.bounding_box(css(".pad"))
  for words in ["2 left of 1", "1 left of 4", "5 left of 3", "6 left of 2"] {
    for button in buttons_for(words) { tab.tap(button) }
    expect are_in_sight(tab, screen, notebook)
    expect tab.bounding_box(css(".pad")).y.is_near(pad.y, 0.5)
  }

  expect tab.is_visible("What the sailor saw")
  chart = tab.bounding_box(css(".chart"))
  place_boat(tab, spot_at(80))
  expect are_in_sight(tab, screen, notebook) and tab.bounding_box(css(".chart")) == chart

  tab.tap("Drop anchor")
  expect heading(tab) == "Off course. 5,680 m off, for 0 points"
  expect verdicts(tab) == [
    "2 left of 1: true",
    "1 left of 4: true",
    "5 left of 3: true (5 and 3 were hidden)",
    "6 left of 2: false (6 was hidden)",
  ]
  expect_verdicts_within_reach(tab, screen)
}

test "the longest notes fit with a refusal, and their verdicts under a second look's result" {
  set_time_limit(5m)
  screen = each(laptop, upright, sideways, small_sideways)
  tab = look_at_six_summits(screen)
  press_keys(tab, "{longest_notes} 1 l 2")
  expect tab.count(css(".refusal")) == 1 and are_in_sight(tab, screen, notebook)
  expect tab.bounding_boxes(css(".notebook button")).all(it => min(it.width, it.height) >= 24.0)
  tab.tap("Remove 6 in front of 3")
  expect listed_notes(tab).size == 3 and are_in_sight(tab, screen, notebook)

  press_keys(tab, "6 f 3")
  wait(7s)
  tab.tap(look_again)
  place_boat(tab, spot_at(80))
  tab.tap("Drop anchor")
  expect_verdicts_within_reach(tab, screen)
}

fn clear_water(tab: BrowserTab) -> List<Bool> {
  List.filled_by(36, i => is_clear(tab, spot_at(10 * i)))
}

test "a second look's plume and caption are in sight with the ring, and the notes are as they were" {
  set_time_limit(5m)
  screen = each(upright, sideways, small_sideways)
  tab = look_at_six_summits(screen)
  make_notes(tab, ["2 left of 1", "1 left of 4"])
  wait(7s)
  water = clear_water(tab)
  expect water.has(true) and water.has(false)

  // The player may have scrolled down to read, while the fog was closed.
  tab.scroll_by(css("#sky"), 0.0, each(0.0, 2000.0))
  tab.tap(look_again)
  wait(1s)
  expect caption(tab)[0] == "Steam marks summit 1" and steams_at(tab, 7, :fifth, 8.0)
  expect are_in_sight(tab, screen, notebook)
  expect tab.bounding_boxes(css("figcaption span")).count(box => screen.holds(box)) == 2
  expect listed_notes(tab) == ["2 left of 1", "1 left of 4"] and clear_water(tab) == water
}

test "the practice island's notes are in sight too, even beside a link's button" {
  set_time_limit(5m)
  screen = each(laptop, upright, sideways, small_sideways)
  tab = open_game("/?voyage=4294967295", has_touch: screen != laptop)
  tab.resize(screen.width, screen.height)
  expect are_in_sight(tab, screen, notebook)
  press_keys(tab, "3 f 2 2 f 1 1 f 4 3 f 4 3 f 1")
  expect tab.count(css(".refusal")) == 1 and are_in_sight(tab, screen, notebook)
}

test "the help's button is in sight, though the notes have made the help longer" {
  set_time_limit(2m)
  tab = open_game("/")
  tab.click("Help")
  for screen in [laptop, upright] {
    tab.resize(screen.width, screen.height)
    wait(1s)
    (button, help) = (tab.bounding_box("Got it"), tab.bounding_box(css(".help")))
    expect screen.holds(button) and button.y + button.height <= help.y + help.height
  }
}

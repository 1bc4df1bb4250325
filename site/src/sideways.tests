// What a player can see on a phone that's held sideways.
import test_tabs { BoundingBox, BrowserTab, css, wait }
import ./rules/fixtures { at_island, varied_fixes }
import ./rules/shapes { spot_at }
import ./testing/page_text { heading }
import ./testing/steps { guess, look_again, open_game, place_boat, resume, wait_for_frame }

with test_tabs

data Screen { width: Int, height: Int }

const large_phone = Screen { width: 844, height: 390 }
const small_phone = Screen { width: 667, height: 375 }

const buttons = ".orders button"
const pictures = [".lookout .layers", ".chart", ".summits"]
const reveal_words = ["#result", ".clue", ".passage", ".likeness"]

fn Screen.holds(self, box: BoundingBox) -> Bool {
  0.0 <= box.x <= F64(@width) - box.width and 0.0 <= box.y <= F64(@height) - box.height
}

// Which of these parts are partly off the screen, or under a button or another of them.
fn out_of_sight(tab: BrowserTab, screen: Screen, parts: [Str]) -> List<Text> {
  boxes = parts.map(part => tab.bounding_box(css(part))) + tab.bounding_boxes(css(buttons))
  var lost = List<Text>()
  for i, part in parts {
    if not screen.holds(boxes[i]) or boxes.count(it => it.overlaps(boxes[i])) > 1 {
      lost.push(part)
    }
  }

  lost
}

// A click would scroll to its button, so this has to come before each one.
fn expect_playable(tab: BrowserTab, screen: Screen) {
  wait_for_frame()
  expect out_of_sight(tab, screen, pictures) == []
  expect tab.bounding_boxes(css(buttons)).all(button => screen.holds(button))
  expect not tab.overflows_horizontally(css("html"))
  expect not tab.overflows_horizontally(css(buttons))
  if screen.width >= 750 { expect tab.bounding_box(css("#sky")).width >= 300.0 }
}

// The sign shows just if some words are out of sight, and leads to all of them without losing the
// view, which the slider changes.
fn expect_readable(tab: BrowserTab, screen: Screen) {
  has_more = out_of_sight(tab, screen, reveal_words) != []
  expect tab.is_visible("More to read") == has_more
  if not has_more { return }

  sign = tab.bounding_box("More to read")
  expect not reveal_words.any(part => tab.bounding_box(css(part)).overlaps(sign))
  tab.click("More to read")
  wait_for_frame()
  expect out_of_sight(tab, screen, reveal_words) == []
  expect out_of_sight(tab, screen, pictures) == []
  expect not tab.is_visible("More to read")
}

test "each button is in sight when its turn comes, with the view, the chart and the heights" {
  set_time_limit(2m)
  screen = each(large_phone, small_phone)
  tab = open_game("/?voyage=38")
  tab.resize(screen.width, screen.height)
  for button in ["Sail voyage 38", "Take a look", "Drop anchor", "Next island"] {
    if button == "Drop anchor" {
      expect_playable(tab, screen)
      place_boat(tab, spot_at(100))
    }

    expect_playable(tab, screen)
    tab.click(button)
    wait(1s)
  }

  expect_playable(tab, screen)
}

test "the result and a long clue are in sight at 844 by 390, and can be reached at 667 by 375" {
  set_time_limit(2m)
  screen = each(large_phone, small_phone)
  tab = resume(at_island(7, :fifth))
  tab.resize(screen.width, screen.height)
  guess(tab, spot_at(80))
  expect heading(tab) == "Off course. 5,680 m off, for 0 points"
  expect tab.has_text(css(".clue"), "In the sketch, summit 2 is left of 1.")
  expect_playable(tab, screen)
  if screen == large_phone { expect out_of_sight(tab, screen, ["#result", ".clue"]) == [] }

  expect_readable(tab, screen)
}

const phones = [
  large_phone,
  small_phone,
  Screen { width: 640, height: 360 },
  Screen { width: 750, height: 340 },
  Screen { width: 956, height: 440 },
]

// Turns to each phone, and then scrolls to the end of the words.
fn expect_all_within_reach(tab: BrowserTab) {
  for screen in phones {
    tab.resize(screen.width, screen.height)
    tab.scroll_by(css("#sky"), 0.0, -2000.0)
    expect_playable(tab, screen)
    if tab.count(css("#result")) == 1 { expect_readable(tab, screen) }

    tab.scroll_by(css("#sky"), 0.0, 2000.0)
    wait_for_frame()
    words = tab.bounding_boxes(css(".orders h2, .orders p"))
    controls = tab.bounding_boxes(css(buttons))
    expect words.all(box => screen.holds(box) and not controls.any(it => it.overlaps(box)))
  }
}

test "on any sideways phone, the first screen fits, even with the longest link's button" {
  set_time_limit(2m)
  expect_all_within_reach(open_game("/?voyage=4294967295", has_touch: true))
}

test "on any sideways phone, every stage of an island with six summits fits" {
  set_time_limit(5m)
  tab = resume(at_island(7, :fifth), has_touch: true)
  expect_all_within_reach(tab)
  tab.click("Take a look")
  expect_all_within_reach(tab)
  place_boat(tab, spot_at(80))
  wait(6s)
  tab.click(look_again)
  expect_all_within_reach(tab)
  tab.click("Drop anchor")
  expect_all_within_reach(tab)
}

test "clues of every length can be read under a result that counts a second look" {
  set_time_limit(5m)
  for fix in varied_fixes(7) {
    var trip = at_island(7, :fifth)
    expect trip.look(fix.answer) and trip.look(fix.answer)
    expect trip.anchor(fix.guess, fix.answer)
    tab = resume(trip, has_touch: true)
    for screen in [large_phone, small_phone] {
      tab.resize(screen.width, screen.height)
      expect_playable(tab, screen)
      if screen == large_phone { expect out_of_sight(tab, screen, ["#result", ".clue"]) == [] }

      expect_readable(tab, screen)
    }

    tab.close()
  }
}

test "after scrolling to the end of a reveal, the next island is back in sight" {
  set_time_limit(2m)
  tab = resume(at_island(7, :fourth))
  tab.resize(small_phone.width, small_phone.height)
  guess(tab, spot_at(80))
  tab.scroll_by(css("#sky"), 0.0, 2000.0)
  wait_for_frame()
  expect tab.bounding_box(css("h1")).y < 0.0
  tab.click("Next island")
  expect_playable(tab, small_phone)
}

test "the buttons of the logbook, the help and the question about leaving are in sight" {
  set_time_limit(2m)
  screen = each(large_phone, small_phone)
  tab = resume(at_island(7, :fifth), has_touch: true)
  tab.resize(screen.width, screen.height)
  guess(tab, spot_at(80))
  for (opener, closer) in [
    ("Open the logbook", "Close"), ("Help", "Got it"), ("Leave the voyage", "Stay"),
  ] {
    wait(1s)
    tab.click(opener)
    wait(1s)
    dialog = tab.bounding_box(css("dialog[open]"))
    for button in tab.bounding_boxes(css("dialog[open] button")) {
      expect screen.holds(button) and button.y + button.height <= dialog.y + dialog.height
    }

    tab.click(closer)
  }
}

test "a laptop and an upright phone keep their larger view and chart" {
  tab = open_game("/")
  for (width, height, across) in [(1280, 720, 584.0), (390, 800, 364.4)] {
    tab.resize(width, height)
    for part in ["#sky", ".chart"] {
      expect tab.bounding_box(css(part)).width.is_near(across, 0.1)
    }
  }
}

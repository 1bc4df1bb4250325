import test_tabs { css, role, wait }
import ./testing/page_text { caption, heading, listed_notes, verdicts }
import ./testing/steps {
  follow_link, look_at_38, open_game, press_keys, start_voyage, wait_for_frame,
}

with test_tabs

test "the README's example plays as it's shown" {
  set_time_limit(2m)
  tab = follow_link(42)
  tab.click("Take a look")
  press_keys(tab, "2 l 1 left")
  expect tab.is_visible("Your boat is in the south (180°), 3.0 km out.")
  tab.click("Drop anchor")
  expect heading(tab) == "Close by. 520 m off, for 85 points"
  expect verdicts(tab) == ["2 left of 1: true"]
  expect tab.texts(css(".clue")) == [
    "Summits 2 and 1 are closer together in the sketch than from your guess. "
      + "A gap closes as you near the line through them.",
  ]

  wait(4s)
  expect caption(tab)[0] == "From the south (190°), 3.0 km out"
}

test "the help gives the scoring and the keys, and closes again" {
  tab = start_voyage()
  tab.click("Help")
  expect tab.has_text(role(:dialog), "A guess within 150 m gets 100 points, and every 25 m beyond")
  expect tab.has_text(
    role(:dialog),
    "The other three have cooled, and only steam for a second look.",
  )
  expect tab.has_text(role(:dialog), "Sail clockwise")
  expect tab.has_text(role(:dialog), "In front means nearer, and within 3°.")
  expect tab.has_text(role(:dialog), "2 L 1 notes “2 left of 1”")
  expect tab.has_text(role(:dialog), "Take back the last note")
  tab.click("Got it")
  expect tab.count(role(:dialog)) == 0
}

test "the question about leaving starts on Stay, and Escape or Enter closes it with nothing lost" {
  set_time_limit(2m)
  tab = look_at_38()
  press_keys(tab, "left 2 l 1")
  saved = tab.stored(:tab, "voyage")
  tab.click("Leave the voyage")
  expect tab.is_visible("Leave this voyage?") and tab.is_focused("Stay")

  tab.press(each("escape", "enter"))
  wait(1s)
  expect not tab.is_visible("Leave this voyage?") and tab.stored(:tab, "voyage") == saved
  expect tab.is_visible("Your boat is in the south (180°), 3.0 km out.")
  expect listed_notes(tab) == ["2 left of 1"]
}

test "on a small phone, the page fits, and the glimpse and the reveal are both in sight" {
  tab = start_voyage()
  tab.resize(340, 560)
  tab.scroll_by(css(".chart"), 0.0, 2000.0)
  expect tab.bounding_box(css("#sky")).y < 0.0
  tab.tap("Take a look")
  wait_for_frame()
  expect tab.bounding_box(css("#sky")).y >= 0.0

  tab.tap(css(".chart"))
  tab.tap("Drop anchor")
  wait_for_frame()
  expect tab.bounding_box(css("#sky")).y >= 0.0
  expect not tab.overflows_horizontally(css("html"))
}

test "a double click on the anchor doesn't skip the reveal" {
  tab = start_voyage()
  tab.resize(390, 800)
  tab.click("Take a look")
  tab.click(css(".chart"))
  tab.double_click("Drop anchor")
  expect tab.is_visible("Next island")
}

test "the page survives being used at random" {
  set_time_limit(3m)
  open_game("/").run_random_steps(40)
}

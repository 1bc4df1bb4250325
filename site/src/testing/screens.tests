// What a player can see on a screen of some size. Every test of the layout uses these words.
import test_tabs { BoundingBox, BrowserTab, css }
import ./steps { wait_for_frame }

pub data Screen { width: Int, height: Int }

pub const laptop = Screen { width: 1280, height: 720 }
pub const upright_phone = Screen { width: 390, height: 800 }
pub const sideways_phone = Screen { width: 844, height: 390 }
pub const small_sideways_phone = Screen { width: 667, height: 375 }

pub fn resize(tab: BrowserTab, screen: Screen) { tab.resize(screen.width, screen.height) }

// A part of the page is a selector, and a test fails if one matches nothing.
pub const pictures: List<Text> = [".lookout", ".chart", ".summits"]
pub const buttons = ".orders > .row"

// A reveal's words, in order. It may have no verdicts, so those share a part with the slider.
pub const result_and_clue: List<Text> = ["#result", ".clue"]
pub const last_words: List<Text> = [".verdicts li, .passage", ".likeness"]
pub const reveal_words = result_and_clue + last_words

pub fn boxes_of(tab: BrowserTab, parts: [Text]) -> List<BoundingBox> {
  parts.flat_map(part => tab.bounding_boxes(css(part)))
}

fn is_inside(box: BoundingBox, outer: BoundingBox) -> Bool {
  outer.x <= box.x <= outer.x + outer.width - box.width
    and outer.y <= box.y <= outer.y + outer.height - box.height
}

pub fn Screen.holds(self, box: BoundingBox) -> Bool {
  is_inside(box, BoundingBox { x: 0.0, y: 0.0, width: F64(@width), height: F64(@height) })
}

// For each element of these parts, whether it's in sight. That means that all of it is on the
// screen, and clear of the pictures, the buttons and the other parts.
pub fn in_sight(tab: BrowserTab, screen: Screen, parts: List<Text>) -> List<Bool> {
  // One selector lists each element once, so a box that's clear overlaps only itself.
  all = tab.bounding_boxes(css((parts + pictures + [buttons]).join(", ")))
  boxes_of(tab, parts).map(box => screen.holds(box) and all.count(it => it.overlaps(box)) <= 1)
}

pub fn expect_in_sight(tab: BrowserTab, screen: Screen, parts: List<Text>) {
  expect in_sight(tab, screen, parts).find(false) is none
  expect_nothing_spills(tab)
}

// The view and the buttons are each judged by one box, so all that's in them has to stay inside it.
fn expect_nothing_spills(tab: BrowserTab) {
  expect not tab.overflows_horizontally(css("html, {buttons}, .orders button, .notebook button"))
  row = tab.bounding_box(css(buttons))
  expect tab.bounding_boxes(css("{buttons} > button")).all(button => is_inside(button, row))

  [lookout, scene, words] = boxes_of(tab, [".lookout", ".lookout .layers", ".lookout figcaption"])
    else panic("the page has one view")
  expect is_inside(scene, lookout) and is_inside(words, lookout) and not scene.overlaps(words)
}

// On a narrow screen, the buttons come below all that's in sight.
pub fn expect_above_buttons(tab: BrowserTab, parts: [Text]) {
  row = tab.bounding_box(css(buttons))
  expect boxes_of(tab, parts).all(box => box.y + box.height <= row.y)
}

pub fn expect_dialog_buttons_in_sight(tab: BrowserTab, screen: Screen) {
  dialog = tab.bounding_box(css("dialog[open]"))
  for button in tab.bounding_boxes(css("dialog[open] button")) {
    expect screen.holds(button) and is_inside(button, dialog)
  }
}

pub fn press_more(tab: BrowserTab, by_mouse: Bool = false) {
  if by_mouse { tab.click("More to read") } else { tab.tap("More to read") }
  wait_for_frame()
}

// "More to read" has to show just until all these words have been in sight, and each press has to
// bring the first unread ones there. Returns how many presses that took.
pub fn read_to_the_end(
  tab: BrowserTab,
  screen: Screen,
  parts: List<Text> = reveal_words,
  by_mouse: Bool = false,
) -> Int {
  var is_read = in_sight(tab, screen, parts), presses = 0
  while is_read.find(false) is some(first_unread) {
    press_more(tab, by_mouse: by_mouse)
    presses += 1
    shown = in_sight(tab, screen, parts)
    expect shown[first_unread]
    is_read = List.filled_by(shown.size, i => is_read[i] or shown[i])
  }

  expect not tab.is_visible("More to read")
  presses
}

// A screen of ordinary height asks more. "More to read" has to fit among the buttons, and one press
// at most has to leave the clue and all that follows it in sight together.
pub fn expect_readable_in_one_press(tab: BrowserTab, screen: Screen, by_mouse: Bool = false) {
  expect_nothing_spills(tab)
  if tab.is_visible("More to read") {
    more = tab.bounding_box("More to read")
    expect screen.holds(more) and is_inside(more, tab.bounding_box(css(buttons)))
  }

  expect read_to_the_end(tab, screen, by_mouse: by_mouse) <= 1
  expect_in_sight(tab, screen, [".clue"] + last_words)
}

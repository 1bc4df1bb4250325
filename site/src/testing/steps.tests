// Drives the page, as a player would.
import json
import test_tabs { BrowserTab, css, open_blank_tab, wait }
import ../rules/voyage { Voyage }
import ../rules/waters { Spot }

// Few frames keep a whole voyage quick to play.
fn slow_the_frames(tab: BrowserTab) { tab.set_frame_rate(4) }

// `is_still` asks for reduced motion. The sky then stands still, and the practice boat waits at
// 180°, 3.0 km out.
pub fn open_game(address: Str, has_touch: Bool = false, is_still: Bool = false) -> BrowserTab {
  tab = open_blank_tab()
  if has_touch { tab.add_touch_screen() }
  if is_still { tab.set_reduced_motion(true) }
  visit(tab, address)
  tab
}

pub fn visit(tab: BrowserTab, address: Str) {
  tab.visit(address)
  slow_the_frames(tab)
}

pub fn reload(tab: BrowserTab) {
  tab.reload()
  slow_the_frames(tab)
}

pub fn wait_for_frame() { wait(300ms) }

// The pixel of the chart that's this many meters east and north of its middle.
pub fn chart_pixel(tab: BrowserTab, east: F64, north: F64) -> (F64, F64) {
  width = tab.bounding_box(css(".chart")).width
  (width * (0.5 + east / 7500.0), width * (0.5 - north / 7500.0))
}

pub fn point_at_chart(tab: BrowserTab, east: F64, north: F64) {
  (x, y) = chart_pixel(tab, east, north)
  tab.point_at(css(".chart"), x, y)
}

pub fn click_chart(tab: BrowserTab, east: F64, north: F64) {
  point_at_chart(tab, east, north)
  tab.pointer_down()
  tab.pointer_up()
}

pub fn place_boat(tab: BrowserTab, spot: Spot) { click_chart(tab, spot.point().x, spot.point().y) }

// A test's clock starts on this day.
pub const today = 20270301

pub const look_again = "Look again (−15 points)"

pub fn start_voyage() -> BrowserTab {
  tab = open_game("/")
  tab.click("Sail today's voyage")
  tab
}

pub fn follow_link(number: Int) -> BrowserTab {
  tab = open_game("/?voyage={number}")
  tab.click("Sail voyage {number}")
  tab
}

// Voyage 38's first island has three summits, and is sketched from 215°, 3.0 km out.
pub fn look_at_38() -> BrowserTab {
  tab = follow_link(38)
  tab.click("Take a look")
  tab
}

pub fn resume(trip: Voyage, has_touch: Bool = false) -> BrowserTab {
  tab = open_game("/?voyage={trip.number}", has_touch: has_touch)
  tab.store(:tab, "voyage", `{"trip":` + json.encode(trip) + `}`)
  reload(tab)
  tab
}

pub fn anchor_at(tab: BrowserTab, spot: Spot) {
  place_boat(tab, spot)
  tab.click("Drop anchor")
}

pub fn guess(tab: BrowserTab, spot: Spot) {
  tab.click("Take a look")
  anchor_at(tab, spot)
}

// The three buttons that make a note such as "2 left of 1".
pub fn buttons_for(words: Str) -> List<Text> {
  parts = words.words().list()
  ["Summit {parts[0]}", parts[1..parts.size - 1].join(" "), "Summit {parts[parts.size - 1]}"]
}

pub fn make_notes(tab: BrowserTab, made: [Str]) {
  for words in made {
    for button in buttons_for(words) { tab.click(button) }
  }
}

// Presses each of some keys, such as "2 l 1", wherever the focus is.
pub fn press_keys(tab: BrowserTab, keys: Str) {
  for key in keys.words() { tab.press(key) }
}

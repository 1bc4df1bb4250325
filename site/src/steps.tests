// What the page tests share.
import json
import test_tabs { BrowserTab, TestColor, css, open_blank_tab, wait }
import ./rules/island { Summit }
import ./rules/terrain { Node, Terrain }
import ./rules/truths { modeled_skyline }
import ./rules/voyage { Voyage }
import ./rules/waters { Spot }

// Few frames keep a whole voyage quick to play.
pub fn open_game(address: Str, has_touch: Bool = false) -> BrowserTab {
  tab = open_blank_tab()
  if has_touch { tab.add_touch_screen() }
  tab.visit(address)
  tab.set_frame_rate(4)
  tab
}

pub fn wait_for_frame() { wait(300ms) }

pub fn caption(tab: BrowserTab) -> List<Text> { tab.texts(css("figcaption span")) }

// The pixel of the chart that's this many meters east and north of its middle.
pub fn chart_pixel(tab: BrowserTab, east: F64, north: F64) -> (F64, F64) {
  width = tab.bounding_box(css(".chart")).width
  (width * (0.5 + east / 7500.0), width * (0.5 - north / 7500.0))
}

pub fn point_at_chart(tab: BrowserTab, east: F64, north: F64) {
  (x, y) = chart_pixel(tab, east, north)
  tab.point_at(css(".chart"), x, y)
}

pub fn click_chart(tab: BrowserTab, east: F64, north: F64) {
  point_at_chart(tab, east, north)
  tab.pointer_down()
  tab.pointer_up()
}

pub fn place_boat(tab: BrowserTab, spot: Spot) { click_chart(tab, spot.point().x, spot.point().y) }

pub fn chart_color(tab: BrowserTab, layer: Str, east: F64, north: F64) -> TestColor {
  (x, y) = chart_pixel(tab, east, north)
  tab.color_at(css(layer), x, y)
}

pub fn hex(color: TestColor) -> Text { "#{color.r.hex(2)}{color.g.hex(2)}{color.b.hex(2)}" }

pub const badge_colors: List<Text> = [
  "#26221f", "#1763a6", "#26753a", "#7b3fa0", "#9a5b00", "#b02a6f",
]

// Whether the chart's tints follow this grid's heights.
pub fn shows_chart_of(tab: BrowserTab, terrain: Terrain) -> Bool {
  tints = ["#eee5bd", "#ebd9a9", "#e8cc94", "#e3bd82"]
  var checked = 0, matched = 0
  for north in -80..80 by 4 {
    for east in -80..80 by 4 {
      node = Node { east, north }
      height = terrain.height(node)
      if height >= 400 or not (40 <= height % 100 <= 60) { continue }
      color = chart_color(tab, "#rings", node.point().x, node.point().y)
      checked += 1
      if hex(color) == tints[height / 100] { matched += 1 }
    }
  }

  // These places are midway between rings, but a label may cover a few of them.
  checked > 80 and checked - matched <= 5
}

// Whether the painted land ends within four pixels of the model's skyline, all across the view.
pub fn shows_view_from(tab: BrowserTab, terrain: Terrain, spot: Spot) -> Bool {
  width = tab.bounding_box(css("#land")).width
  for column in 1..20 {
    across = F64(column) / 20.0
    height = modeled_skyline(terrain, spot, across) * width
    (x, y) = (across * width, 0.42 * width - height)
    if tab.color_at(css("#land"), x, y - 4.0).a != 0 { return false }
    if height > 6.0 and tab.color_at(css("#land"), x, y + 4.0).a != 255 { return false }
  }

  true
}

// The pixel of the view where a summit's top is from this spot.
pub fn view_pixel(tab: BrowserTab, summit: Summit, spot: Spot) -> (F64, F64) {
  width = tab.bounding_box(css("#overlay")).width
  toward = summit.node.point() - spot.point()
  aside =
    (toward.x.atan2(toward.y).to_degrees() - F64(spot.bearing) / 10.0).floor_mod(360.0) - 180.0
  (width * (0.5 + aside / 110.0), width * (0.42 - 0.68 * F64(summit.height) / toward.length()))
}

// Whether the view has a badge of a summit's color, above where that summit is from this spot.
pub fn has_pin(tab: BrowserTab, summit: Summit, spot: Spot) -> Bool {
  (x, y) = view_pixel(tab, summit, spot)
  for above in 8..60 {
    for beside in [0.0, -2.0, 2.0] {
      color = tab.color_at(css("#overlay"), x + beside, max(y - F64(above), 0.0))
      if hex(color) == badge_colors[summit.number - 1] { return true }
    }
  }

  false
}

// A test's clock starts on this day.
pub const today = 20270301

pub const look_again = "Look again (−15 points)"

pub fn start_voyage() -> BrowserTab {
  tab = open_game("/")
  tab.click("Sail today's voyage")
  tab
}

pub fn follow_link(number: Int) -> BrowserTab {
  tab = open_game("/?voyage={number}")
  tab.click("Sail voyage {number}")
  tab
}

pub fn resume(trip: Voyage, has_touch: Bool = false) -> BrowserTab {
  tab = open_game("/?voyage={trip.number}", has_touch: has_touch)
  tab.store(:tab, "voyage", `{"trip":` + json.encode(trip) + `}`)
  tab.reload()
  tab.set_frame_rate(4)
  tab
}

pub fn guess(tab: BrowserTab, spot: Spot) {
  tab.click("Take a look")
  place_boat(tab, spot)
  tab.click("Drop anchor")
}

// The three buttons that make a note such as "2 left of 1".
pub fn buttons_for(words: Str) -> List<Text> {
  parts = words.words().list()
  ["Summit {parts[0]}", parts[1..parts.size - 1].join(" "), "Summit {parts[parts.size - 1]}"]
}

pub fn make_notes(tab: BrowserTab, made: [Str]) {
  for words in made {
    for button in buttons_for(words) { tab.click(button) }
  }
}

// Presses each of some keys, such as "2 l 1", wherever the focus is.
pub fn press_keys(tab: BrowserTab, keys: Str) {
  for key in keys.words() { tab.press(key) }
}

pub fn listed_notes(tab: BrowserTab) -> List<Text> { tab.texts(css(".notebook li")) }

pub fn verdicts(tab: BrowserTab) -> List<Text> { tab.texts(css(".verdicts li")) }

pub fn fit(tab: BrowserTab) -> Text { tab.texts(css(".fit")).join("") }

pub fn heading(tab: BrowserTab) -> Text { tab.texts(css(".orders h2")).join("") }

pub fn tally(tab: BrowserTab) -> Text { tab.texts(css(".tally")).join("") }

pub fn shows_land(tab: BrowserTab) -> Bool {
  width = tab.bounding_box(css("#sky")).width
  tab.color_at(css("#land"), width * 0.5, width * 0.41).a != 0
}

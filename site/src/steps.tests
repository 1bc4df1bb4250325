// What the page tests share.
import test_tabs { BrowserTab, TestColor, css }
import vectors { vec2 }
import ./rules/terrain { Terrain }
import ./rules/waters { Spot }

// The pixel of the chart that's this many meters east and north of its middle.
fn chart_pixel(tab: BrowserTab, east: F64, north: F64) -> (F64, F64) {
  width = tab.bounding_box(css(".chart")).width
  (width * (0.5 + east / 7500.0), width * (0.5 - north / 7500.0))
}

pub fn chart_color(tab: BrowserTab, layer: Str, east: F64, north: F64) -> TestColor {
  (x, y) = chart_pixel(tab, east, north)
  tab.color_at(css(layer), x, y)
}

pub fn hex(color: TestColor) -> Text { "#{color.r.hex(2)}{color.g.hex(2)}{color.b.hex(2)}" }

pub const badge_colors: List<Text> = ["#26221f", "#1763a6", "#26753a", "#7b3fa0"]

// A plain model of the view, which shares nothing with the game's but the grid. It gives the height
// of the skyline above the horizon, in widths of the view.
fn modeled_skyline(terrain: Terrain, spot: Spot, across: F64) -> F64 {
  bearing = (F64(spot.bearing) / 10.0).to_radians()
  gaze = bearing + (180.0 + (across - 0.5) * 110.0).to_radians()
  eye = vec2(bearing.sin(), bearing.cos()) * F64(spot.range)
  var steepest = 0.0
  for meters in 1..6000 {
    height = terrain.height_at(eye + vec2(gaze.sin(), gaze.cos()) * F64(meters))
    steepest = max(steepest, height / F64(meters))
  }

  0.68 * steepest
}

// Whether the painted land ends within four pixels of the model's skyline, all across the view.
pub fn shows_view_from(tab: BrowserTab, terrain: Terrain, spot: Spot) -> Bool {
  width = tab.bounding_box(css("#land")).width
  for column in 1..20 {
    across = F64(column) / 20.0
    height = modeled_skyline(terrain, spot, across) * width
    (x, y) = (across * width, 0.42 * width - height)
    if tab.color_at(css("#land"), x, y - 4.0).a != 0 { return false }
    if height > 6.0 and tab.color_at(css("#land"), x, y + 4.0).a != 255 { return false }
  }

  true
}

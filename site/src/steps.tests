// What the page tests share.
import test_tabs { BrowserTab, TestColor, css }

// The pixel of the chart that's this many meters east and north of its middle.
fn chart_pixel(tab: BrowserTab, east: F64, north: F64) -> (F64, F64) {
  width = tab.bounding_box(css(".chart")).width
  (width * (0.5 + east / 7500.0), width * (0.5 - north / 7500.0))
}

pub fn chart_color(tab: BrowserTab, layer: Str, east: F64, north: F64) -> TestColor {
  (x, y) = chart_pixel(tab, east, north)
  tab.color_at(css(layer), x, y)
}

pub fn hex(color: TestColor) -> Text { "#{color.r.hex(2)}{color.g.hex(2)}{color.b.hex(2)}" }

pub const badge_colors: List<Text> = ["#26221f", "#1763a6", "#26753a", "#7b3fa0"]

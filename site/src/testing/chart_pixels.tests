// Reads the chart's canvases.
import test_tabs { BrowserTab, TestColor, css }
import vectors { vec2 }
import ../rules/island { Summit }
import ../rules/shapes { spot_at }
import ../rules/terrain { Node, Point, Terrain }
import ../rules/waters { Spot }
import ./figures { hex }
import ./steps { chart_pixel, wait_for_frame }

pub fn chart_color(tab: BrowserTab, layer: Str, east: F64, north: F64) -> TestColor {
  (x, y) = chart_pixel(tab, east, north)
  tab.color_at(css(layer), x, y)
}

// Whether the chart's tints follow this grid's heights.
pub fn shows_chart_of(tab: BrowserTab, terrain: Terrain) -> Bool {
  tints = ["#eee5bd", "#ebd9a9", "#e8cc94", "#e3bd82"]
  var checked = 0, matched = 0
  for north in -80..80 by 4 {
    for east in -80..80 by 4 {
      node = Node { east, north }
      height = terrain.height(node)
      if height >= 400 or not (40 <= height % 100 <= 60) { continue }
      color = chart_color(tab, "#rings", node.point().x, node.point().y)
      checked += 1
      if hex(color) == tints[height / 100] { matched += 1 }
    }
  }

  // These places are midway between rings, but a label may cover a few of them.
  checked > 80 and checked - matched <= 5
}

pub fn is_clear(tab: BrowserTab, spot: Spot) -> Bool {
  hex(chart_color(tab, "#rings", spot.point().x, spot.point().y)) == "#aed2d6"
}

// Whether the water at 3.0 km out is clear just between two bearings, to within a degree.
pub fn is_clear_between(tab: BrowserTab, from: Int, to: Int) -> Bool {
  wait_for_frame()
  clear = [from + 1, to - 1].all(degrees => is_clear(tab, spot_at(degrees)))
  hatched = List.filled_by((359 - (to - from)) / 10, i => (to + 1 + 10 * i) % 360) + [from - 1]
  clear and not hatched.any(degrees => is_clear(tab, spot_at(degrees)))
}

// Where the line through two summits is this far from the middle, at each of its ends.
fn crossings(from: Summit, to: Summit, range: F64) -> List<Point> {
  step = (to.node.point() - from.node.point()).normalize_or_zero()
  [step, step * -1.0].map(way => {
    var point = from.node.point()
    while point.length() < range { point += way }
    point
  })
}

// Whether a line runs through two summits and across the ring. It's the only dark ink out there.
pub fn is_ruled(tab: BrowserTab, from: Summit, to: Summit, is_red: Bool = false) -> Bool {
  wait_for_frame()
  [2400.0, 2750.0, 3330.0].flat_map(range => crossings(from, to, range)).all(point => {
    [vec2(0.0, 0.0), vec2(7.0, 0.0), vec2(-7.0, 0.0), vec2(0.0, 7.0), vec2(0.0, -7.0)].any(off => {
      color = chart_color(tab, "#rings", point.x + off.x, point.y + off.y)
      color.g < 145 and (color.r > 170) == is_red
    })
  })
}

// Reads a badge off a canvas, as a player would. Its figure is known by its shape alone.
import test_tabs { BrowserTab, TestColor, css }

pub data Badge { figure: Int?, color: Text, is_hollow: Bool }

pub fn hex(color: TestColor) -> Text { "#{color.r.hex(2)}{color.g.hex(2)}{color.b.hex(2)}" }

pub const badge_colors: List<Text> = [
  "#26221f", "#1763a6", "#26753a", "#7b3fa0", "#9a5b00", "#b02a6f",
]

const paper = "#f8f1e0"

// Each figure is five cells wide and seven high, and they're a cell apart. The page uses the
// system's font, so the first set is drawn as in DejaVu Sans, and the second as in Arial.
const figures: List<Text> = [
  ".###. ####. ####. ####. ..##. ##### .#### ##### .###. .###.",
  "##.## ..##. ...## ...## .###. ##... ##... ...## ##.## ##.##",
  "##.## ..##. ...## ...## .#.#. ####. ####. ...#. ##.## ##.##",
  "##.## ..##. ..##. .###. #..#. ...## ##.## ..##. .###. ##.##",
  "##.## ..##. .##.. ...## ##### ...## ##.## ..#.. ##.## .####",
  "##.## ..##. ##... ...## ##### ...## ##.## .##.. ##.## ...##",
  ".###. ##### ##### ####. ...#. ####. .###. .#... .###. ####.",
  ".###. .###. .###. .###. ...#. ##### .###. ##### .###. .###.",
  "##.## ####. ##.## ##.## ..##. ##... ##.## ...## ##.## ##.##",
  "##.## ..##. ...## ...## .#.#. ####. ##... ..##. ##.## ##.##",
  "##.## ..##. ..##. ..##. ##.#. ##.## ##### ..#.. .###. #####",
  "##.## ..##. .##.. ...## ##### ...## ##.## .##.. ##.## ...##",
  "##.## ..##. ##... ##.## ...#. ##.## ##.## .##.. ##.## ##.##",
  ".###. ##### ##### .###. ...#. .###. .###. .##.. .###. .###.",
]

// A figure is sampled this many pixels apart, so the screen needs a pixel ratio of 2.
const grain = 0.75

fn difference(a: TestColor, b: TestColor) -> Int {
  (a.r - b.r).abs() + (a.g - b.g).abs() + (a.b - b.b).abs()
}

pub fn badge_at(tab: BrowserTab, layer: Str, x: F64, y: F64) -> Badge {
  face = tab.color_at(css(layer), x - 6.5, y)
  rim = tab.color_at(css(layer), x - 9.0, y)

  // The figure has the color of the rim.
  var inked = Set<(Int, Int)>()
  for row in -8..=8 {
    for column in -6..=6 {
      color = tab.color_at(css(layer), x + F64(column) * grain, y + F64(row) * grain)
      if difference(color, rim) < difference(color, face) { inked.add((column, row)) }
    }
  }

  is_hollow = hex(face) == paper
  Badge { figure: figure_of(inked), color: hex(if is_hollow { rim } else { face }), is_hollow }
}

// Stretches each figure over the ink, and takes the one that fits best.
fn figure_of(inked: Set<(Int, Int)>) -> Int? {
  (columns, rows) = (inked.map(dot => dot.0), inked.map(dot => dot.1))
  (left, right, top, bottom) =
    (try columns.min(), try columns.max(), try rows.min(), try rows.max())
  var misfits = List.filled(20, 0)
  for row in top..=bottom {
    for column in left..=right {
      down = (2 * (row - top) + 1) * 7 / (2 * (bottom - top + 1))
      across = (2 * (column - left) + 1) * 5 / (2 * (right - left + 1))
      for i, edit misfit in misfits {
        is_inked = figures[7 * (i / 10) + down][6 * (i % 10) + across] == '#'
        if is_inked != inked.has((column, row)) { misfit += 1 }
      }
    }
  }

  misfits.find(try misfits.min()).map(i => i % 10)
}

// The badge of this color that stands straight above a pixel of the view.
pub fn badge_above(tab: BrowserTab, color: Str, x: F64, y: F64) -> Badge? {
  var lowest: F64? = none, highest = y
  for above in 8..120 {
    at = y - F64(above)
    if at < 0.0 or (lowest is some(bottom) and at < bottom - 20.0) { break }
    if hex(tab.color_at(css("#overlay"), x, at)) != color { continue }
    lowest = lowest else at
    highest = at
  }

  badge_at(tab, "#overlay", x, (try lowest + highest) / 2.0)
}

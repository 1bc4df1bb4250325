// The survey chart: the sea, the rings of equal height and the summits. North is up.
import browser
import vectors { vec2 }
import ../rules/contours { Level, Ring, height_labels, interval, levels_of, rings_at }
import ../rules/island { Island, Summit }
import ../rules/note { Note }
import ../rules/terrain { Point }
import ../rules/waters { direction, farthest, nearest }
import ./badge { draw_badge }
import ./colors { css, land_tint }
import ./ruling { hatch, rule_line }
import ./sheet { Pixel, Sheet, ink, paper, red_ink }

// The chart shows this many meters each way from the middle of the island.
const half_width = 3750.0

// The sea ends here, at the compass ring.
const rim = 3480.0

// The water is paler where it's under this many meters deep.
const shallows = 30

// A height's label needs this many pixels between it and any other.
const label_room = 26.0

pub const open_water = "#aed2d6"
const note_ink = "#174652"
const sea_ink = "#2c5d6b"
const ring_ink = "#6b3a1e"

pub fn to_pixel(sheet: Sheet, point: Point) -> Pixel {
  vec2(half_width + point.x, half_width - point.y) * to_pixels(sheet, 1.0)
}

pub fn to_pixels(sheet: Sheet, meters: F64) -> F64 { meters * sheet.width / (2.0 * half_width) }

// The point that's these fractions of the way across the chart and down it.
pub fn point_at(across: F64, down: F64) -> Point {
  vec2(2.0 * across - 1.0, 1.0 - 2.0 * down) * half_width
}

// Tracing an island's rings is slow, so that isn't done again for each note.
pub type Tracing { shallows: List<Ring>, levels: List<Level> }

pub fn Tracing.new(island: Island) -> Tracing {
  Tracing { shallows: rings_at(island.terrain, -shallows), levels: levels_of(island) }
}

pub fn draw_chart(
  sheet: Sheet,
  island: Island,
  tracing: Tracing,
  notes: [Note],
  clue_line: (Summit, Summit)?,
) {
  claim before draw_badge(_, summit, at, _) {
    island.summits.get(draw_badge.calls.size) == summit
      and identical(at, to_pixel(sheet, summit.node.point()))
  }

  claim draw_badge.calls.size == island.summits.size

  draw_sea(sheet, notes)
  draw_compass(sheet)
  draw_scale(sheet)
  trace_rings(sheet, tracing.shallows)
  sheet.fill("#e9f1e6")

  for level in tracing.levels { draw_level(sheet, level) }

  // The lines go under the heights and the numbers.
  for note in notes { rule_line(sheet, note.subject, note.other, note_ink, 1.2) }
  if clue_line is some((from, to)) { rule_line(sheet, from, to, red_ink, 2.0) }
  for label in height_labels(island, tracing.levels, label_room / to_pixels(sheet, 1.0)) {
    sheet.label(label.words, to_pixel(sheet, label.point), "italic 11px", color: ring_ink)
  }

  for summit in island.summits {
    draw_badge(sheet, summit, to_pixel(sheet, summit.node.point()))
  }
}

// The darker band is the open water, where a boat can be.
fn draw_sea(sheet: Sheet, notes: [Note]) {
  middle = to_pixel(sheet, vec2(0.0, 0.0))
  sheet.circle(middle, to_pixels(sheet, rim))
  sheet.fill(paper)
  sheet.stroke(ink, 1.2)
  sheet.circle(middle, to_pixels(sheet, F64(farthest)))
  sheet.fill(open_water)
  hatch(sheet, notes)
  sheet.circle(middle, to_pixels(sheet, F64(farthest)))
  sheet.stroke(ink, 0.8)
  sheet.circle(middle, to_pixels(sheet, F64(nearest)))
  sheet.fill("#d5e7e2")
  sheet.stroke(sea_ink, 0.8, dash: 3.0)
}

fn draw_compass(sheet: Sheet) {
  for degrees in 0..360 by 5 {
    out = direction(F64(degrees).to_radians())
    ends = [to_pixel(sheet, out * F64(farthest)), to_pixel(sheet, out * rim)]
    sheet.line(ends, ink, if degrees % 45 == 0 { 2.0 } else { 0.7 })
  }

  for i, name in ["N", "NE", "E", "SE", "S", "SW", "W", "NW"] {
    out = direction(F64(i * 45).to_radians())
    at = to_pixel(sheet, out * rim) + vec2(out.x, -out.y) * (if i % 2 == 0 { 8.0 } else { 13.0 })
    inside = at.map(place => place.clamp(6.0, sheet.width - 6.0))
    sheet.label(name, inside, if i % 2 == 0 { "bold 12px" } else { "11px" })
  }
}

fn draw_scale(sheet: Sheet) {
  left = vec2(6.0, sheet.height - 8.0)
  right = left + vec2(to_pixels(sheet, 1000.0), 0.0)
  up = vec2(0.0, -5.0)
  sheet.line([left + up, left, right, right + up], ink, 1.2)

  // On a small chart, the words shrink to stay clear of the compass ring.
  style = "italic {min(sheet.width / 23.0, 13.0).round()}px"
  sheet.label("1 km", left.mix(right, 0.5) + up * 2.0, style)
  sheet.pen.text_align = :right
  sheet.label("Rings every {interval} m", vec2(sheet.width - 4.0, left.y - 3.0), style)
  sheet.pen.text_align = :center
}

fn trace_rings(sheet: Sheet, rings: [Ring]) {
  sheet.pen.begin_path()
  for ring in rings {
    sheet.trace(ring.points.map(point => to_pixel(sheet, point)))
    sheet.pen.close_path()
  }
}

// As on a hiker's map, every fifth ring is heavier.
fn draw_level(sheet: Sheet, level: Level) {
  trace_rings(sheet, level.rings)
  sheet.fill(css(land_tint(F64(level.height))))
  color = if level.height == 0 { ink } else { ring_ink }
  sheet.stroke(color, if level.height % (5 * interval) == 0 { 1.5 } else { 0.7 })
}

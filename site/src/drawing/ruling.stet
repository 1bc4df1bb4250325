// The lines that are ruled through summits, and the hatching where a note is false.
import browser
import vectors { vec2 }
import ../rules/island { Summit }
import ../rules/note { Note, in_line }
import ../rules/waters { farthest }
import ./chart { open_water, to_pixel, to_pixels }
import ./sheet { Pixel, Sheet }

// Hatched water is grayer, but no paler, since the page still calls the ring "darker water".
const ruled_out = "#c6cfc9"
const hatch_ink = "#7f918c"

// The hatching's strokes are this many pixels apart, from left to right.
const hatch_gap = 7

// Rules a line through two summits, to the ring's outer edge each way.
pub fn rule_line(sheet: Sheet, from: Summit, to: Summit, color: Str, width: F64) {
  along = (to.node.point() - from.node.point()).normalize_or_zero()
  middle = from.node.point() - along * from.node.point().dot(along)
  half = along * (F64(farthest).powi(2) - middle.length_squared()).sqrt()
  sheet.line([to_pixel(sheet, middle - half), to_pixel(sheet, middle + half)], color, width)
}

// Hatches all that's inside the ring's outer edge, and then paints the water back where every note
// is true.
pub fn hatch(sheet: Sheet, notes: [Note]) {
  if notes.is_empty() { return }
  sheet.pen.save()
  sheet.circle(to_pixel(sheet, vec2(0.0, 0.0)), to_pixels(sheet, F64(farthest)))
  sheet.pen.clip()
  sheet.fill(ruled_out)
  sheet.pen.begin_path()
  for x in 0..(sheet.width + sheet.height).to_int_clamped() by hatch_gap {
    sheet.trace([vec2(F64(x), 0.0), vec2(0.0, F64(x))])
  }

  sheet.stroke(hatch_ink, 0.9)
  for note in notes { clip_to_truth(sheet, note) }
  sheet.pen.fill_style = open_water
  sheet.pen.fill_rect(0, 0, sheet.width, sheet.height)
  sheet.pen.restore()
}

// These are the exact shapes of the water from which a note is true.
fn clip_to_truth(sheet: Sheet, note: Note) {
  subject = to_pixel(sheet, note.subject.node.point())
  middle = subject.mix(to_pixel(sheet, note.other.node.point()), 0.5)
  half_gap = subject - middle

  // This is as long as `half_gap`, and points to the side from which the subject is on the left.
  aside = vec2(half_gap.y, -half_gap.x)
  match note.relation {
    :left_of => clip_to_side(sheet, middle, aside)
    :in_front_of => {
      clip_to_side(sheet, middle, half_gap)

      // Two points are the same angle apart from all along a circle's arc through them, and farther
      // apart from inside it. There's one such circle on each side.
      angle = in_line.to_radians()
      for side in [aside, aside * -1.0] {
        clip_outside(sheet, middle + side / angle.tan(), half_gap.length() / angle.sin())
      }
    }
  }
}

// Keeps to one side of a line through a pixel. `toward` is square to that line.
fn clip_to_side(sheet: Sheet, through: Pixel, toward: Pixel) {
  out = toward.normalize_or_zero() * 2.0 * sheet.width
  along = vec2(out.y, -out.x)
  sheet.pen.begin_path()
  sheet.trace([along, along + out, out - along, along * -1.0].map(corner => through + corner))
  sheet.pen.clip()
}

fn clip_outside(sheet: Sheet, center: Pixel, radius: F64) {
  sheet.circle(center, radius)
  sheet.pen.rect(0, 0, sheet.width, sheet.height)
  sheet.pen.clip(CanvasFillRule.evenodd)
}

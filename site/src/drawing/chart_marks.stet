// What's drawn over the chart as the boat moves.
import browser
import vectors { vec2 }
import ../rules/sight { ray_across }
import ../rules/sighting { Sighting }
import ../rules/terrain { Terrain }
import ../rules/voyage { Fix, bullseye }
import ../rules/waters { Spot, along, arrived, farthest, nearest }
import ./badge { badge_color, draw_badge }
import ./chart { to_pixel, to_pixels }
import ./sheet { Sheet, ink, paper, red_ink, serif }

// The hidden ground is shaded in this many thin wedges.
const shadow_wedges = 260

// A beam of light shows how much the view takes in.
pub fn draw_beam(sheet: Sheet, spot: Spot) {
  eye = to_pixel(sheet, spot.point())
  edge = [0.0, 0.5, 1.0].map(across => to_pixel(sheet, ray_across(spot, across).at(3000.0)))
  glow = sheet.pen.create_radial_gradient(eye.x, eye.y, 0, eye.x, eye.y, to_pixels(sheet, 1500.0))
  glow.add_color_stop(0, "rgb(255 252 225 / 0.95)")
  glow.add_color_stop(1, "rgb(255 252 225 / 0)")
  sheet.pen.begin_path()
  sheet.trace([eye] + edge)
  sheet.pen.fill_style = glow
  sheet.pen.fill()
}

// Shades the land that can't be seen from the boat.
pub fn shade_hidden_ground(sheet: Sheet, terrain: Terrain, spot: Spot) {
  sheet.pen.begin_path()
  for wedge in 0..shadow_wedges {
    left = ray_across(spot, F64(wedge) / F64(shadow_wedges))
    right = ray_across(spot, F64(wedge + 1) / F64(shadow_wedges))
    middle = ray_across(spot, (F64(wedge) + 0.5) / F64(shadow_wedges))
    for (near, far) in middle.hidden_stretches(terrain) {
      corners = [left.at(near), left.at(far), right.at(far), right.at(near)]
      sheet.trace(corners.map(corner => to_pixel(sheet, corner)))
    }
  }

  sheet.fill("rgb(45 45 90 / 0.27)")
}

// A line of sight is dotted from where it's blocked.
pub fn draw_sight_lines(sheet: Sheet, spot: Spot, sightings: [Sighting]) {
  claim before draw_badge(_, summit, at, is_hidden) {
    sightings.get(draw_badge.calls.size) is some(seen)
      and summit == seen.summit
      and is_hidden == seen.is_hidden()
      and identical(at, to_pixel(sheet, summit.node.point()))
  }

  claim draw_badge.calls.size == sightings.size

  eye = to_pixel(sheet, spot.point())
  for seen in sightings {
    top = to_pixel(sheet, seen.summit.node.point())
    stop = seen.blocked_at.map(meters => to_pixel(sheet, ray_across(spot, seen.across).at(meters)))
    sheet.line([eye, stop else top], badge_color(seen.summit), 1.2)
    if stop is some(crest) {
      sheet.line([crest, top], badge_color(seen.summit), 1.2, dash: 2.5)
    }
  }

  for seen in sightings {
    top = to_pixel(sheet, seen.summit.node.point())
    draw_badge(sheet, seen.summit, top, is_hidden: seen.is_hidden())
  }
}

pub fn draw_boat(sheet: Sheet, spot: Spot) {
  at = to_pixel(sheet, spot.point())
  hull = [vec2(-13.0, -2.0), vec2(14.0, -3.0), vec2(8.0, 5.0), vec2(-10.0, 5.0)]
  mainsail = [vec2(0.0, -25.0), vec2(0.0, -5.0), vec2(-12.0, -5.0)]
  jib = [vec2(2.5, -21.0), vec2(12.0, -5.5), vec2(2.5, -5.0)]
  for (corners, color) in [(hull[..], "#1d5666"), (mainsail[..], "white"), (jib[..], "white")] {
    sheet.pen.begin_path()
    sheet.trace(corners.map(corner => at + corner))
    sheet.pen.close_path()
    sheet.fill(color)
    sheet.stroke(ink, 1.2)
  }
}

// The course from the guess to the true spot, with a mark at each end.
pub fn draw_passage(sheet: Sheet, fix: Fix) {
  course = List.filled_by(101, i => along(fix.guess, fix.answer, i * arrived / 100))
  sheet.line(course.map(spot => to_pixel(sheet, spot.point())), ink, 1.6, dash: 4.0)
  sheet.circle(to_pixel(sheet, fix.guess.point()), 5.0)
  sheet.fill(paper)
  sheet.stroke(ink, 2.0)

  // A guess inside this circle gets full points.
  target = to_pixel(sheet, fix.answer.point())
  sheet.circle(target, to_pixels(sheet, F64(bullseye)))
  sheet.stroke(red_ink, 1.5)
  for arm in [vec2(5.0, 5.0), vec2(5.0, -5.0)] {
    sheet.line([target - arm, target + arm], red_ink, 3.0)
  }

  // If the two are close, their labels would collide.
  if fix.meters_off() > 700 { label_spot(sheet, fix.guess, "guess", ink) }
  label_spot(sheet, fix.answer, "sketch", red_ink)
}

fn label_spot(sheet: Sheet, spot: Spot, words: Str, color: Str) {
  below = vec2(0.0, to_pixels(sheet, F64(bullseye)) + 8.0)
  sheet.label(words, to_pixel(sheet, spot.point()) + below, "bold italic 13px", color: color)
}

// Letters a hint along the open water, centered on north, as a chart names a strait.
pub fn draw_hint(sheet: Sheet, words: Str) {
  sheet.pen.font = "italic {max(sheet.width / 30.0, 15.0).round()}px {serif}"
  sheet.pen.fill_style = "#174652"
  radius = to_pixels(sheet, F64(nearest + farthest) / 2.0)
  letters = words.chars.map(letter => "{letter}")
  angles = letters.map(letter => (sheet.pen.measure_text(letter).width + 1.0) / radius)

  sheet.pen.save()
  sheet.pen.translate(sheet.width / 2.0, sheet.height / 2.0)
  sheet.pen.rotate(-angles.sum() / 2.0)
  for i, letter in letters {
    sheet.pen.rotate(angles[i] / 2.0)
    sheet.pen.fill_text(letter, 0, -radius)
    sheet.pen.rotate(angles[i] / 2.0)
  }

  sheet.pen.restore()
}

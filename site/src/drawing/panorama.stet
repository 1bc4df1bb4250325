// The island as it's seen from the boat.
import browser
import vectors { vec2 }
import ../rules/sighting { Sighting }
import ../rules/skyline { Rise, rise_scale }
import ./badge { badge_radius, draw_badge }
import ./relief { Relief, height_scale, sky_height }
import ./sheet { Pixel, Sheet, ink, red_ink }

pub fn horizon(sheet: Sheet) -> F64 { (sheet.width * sky_height).round() }

pub fn to_pixel(sheet: Sheet, across: F64, rise: F64) -> Pixel {
  vec2(across * sheet.width, horizon(sheet) - rise * height_scale * sheet.width)
}

pub fn draw_land(sheet: Sheet, relief: Relief) {
  picture = OffscreenCanvas(relief.columns, relief.rows)
  pen = picture.get_context("2d") else panic("a canvas has a 2D context")
  pen.put_image_data(ImageData(Uint8ClampedArray(relief.pixels), relief.columns), 0, 0)
  height = sheet.width * F64(relief.rows) / F64(relief.columns)
  sheet.pen.draw_image(picture, 0, horizon(sheet) - height, sheet.width, height)

  // The reflection is the same picture, faint, squashed and upside down.
  sheet.pen.save()
  sheet.pen.transform(1, 0, 0, -0.4, 0, horizon(sheet))
  sheet.pen.global_alpha = 0.25
  sheet.pen.draw_image(picture, 0, -height, sheet.width, height)
  sheet.pen.restore()
  ink_crests(sheet, relief)
}

// Joins each crest to the closest one in the column before, unless that belongs to another ridge.
fn ink_crests(sheet: Sheet, relief: Relief) {
  step = 1.0 / F64(relief.columns)
  sheet.pen.begin_path()
  for column in 1..relief.columns {
    across = (F64(column) + 0.5) * step
    for crest in relief.crests[column] {
      before = relief.crests[column - 1].min_by(it => (it.rise - crest.rise).abs()) else continue
      if not before.rise.is_near(crest.rise, 5.0 * step) { continue }
      sheet.trace([
        to_pixel(sheet, across - step, before.rise),
        to_pixel(sheet, across, crest.rise),
      ])
    }
  }

  sheet.stroke(ink, 1.2)
}

// Pins each summit's number above it. A hidden summit's pin is dotted, and goes down through the
// land in front to where the summit would be.
pub fn draw_pins(sheet: Sheet, sightings: [Sighting]) {
  claim before draw_badge(_, summit, _, is_hidden) {
    sightings.get(draw_badge.calls.size) is some(seen)
      and summit == seen.summit
      and is_hidden == seen.is_hidden()
  }

  claim draw_badge.calls.size == sightings.size

  var badges = List<Pixel>()
  for seen in sightings {
    top = to_pixel(sheet, seen.across, seen.rise)
    badge = clear_place(top, badges)
    sheet.line([top, badge], ink, 1.0, dash: if seen.is_hidden() { 2.0 } else { 0.0 })
    badges.push(badge)
  }

  for i, seen in sightings {
    draw_badge(sheet, seen.summit, badges[i], is_hidden: seen.is_hidden())
  }
}

// A badge slides up until it's clear of the others, and sideways if it runs out of sky.
fn clear_place(top: Pixel, others: [Pixel]) -> Pixel {
  ceiling = badge_radius + 2.0
  var place = vec2(top.x, max(top.y - 20.0, ceiling))
  while others.any(other => (other - place).length() < 2.0 * badge_radius + 2.0) {
    if place.y > ceiling { place.y -= 1.0 } else { place.x += 1.0 }
  }

  place
}

// Lays a skyline over the view, as a red dashed line.
pub fn draw_outline(sheet: Sheet, rises: [Rise]) {
  first = rises.find_where(rise => rise > 0) else return
  last = rises.find_last_where(rise => rise > 0) else return
  pixels = List.filled_by(rises.size, i => {
    to_pixel(sheet, (F64(i) + 0.5) / F64(rises.size), F64(rises[i]) / rise_scale)
  })

  sheet.line(pixels[first..last + 1], "rgb(255 255 255 / 0.6)", 3.5)
  sheet.line(pixels[first..last + 1], red_ink, 2.0, dash: 4.0)
}

// The sky, the sea, the steam and the fog. None of them shows which way the boat is facing.
import browser
import math { tau }
import random
import vectors { vec2 }
import ./colors { Color, css, rgb }
import ./panorama { horizon }
import ./sheet { Pixel, Sheet }
import ./weather { Weather }

pub fn draw_backdrop(sheet: Sheet, weather: Weather, seconds: F64) {
  wash(sheet, 0.0, horizon(sheet), weather.sky, weather.haze)
  draw_clouds(sheet, weather, seconds)
  wash(sheet, horizon(sheet), sheet.height, weather.sea.mix(weather.haze, 0.35), weather.sea)
  draw_waves(sheet, weather, seconds)
}

fn wash(sheet: Sheet, top: F64, bottom: F64, from: Color, to: Color) {
  gradient = sheet.pen.create_linear_gradient(0, top, 0, bottom)
  gradient.add_color_stop(0, css(from))
  gradient.add_color_stop(1, css(to))
  sheet.pen.fill_style = gradient
  sheet.pen.fill_rect(0, top, sheet.width, bottom - top)
}

// A soft oval, which is `stretch` times as wide as it's high.
fn puff(sheet: Sheet, center: Pixel, radius: F64, stretch: F64, color: Color, opacity: F64) {
  sheet.pen.save()
  sheet.pen.transform(radius * stretch, 0, 0, radius, center.x, center.y)
  gradient = sheet.pen.create_radial_gradient(0, 0, 0, 0, 0, 1)
  gradient.add_color_stop(0.25, css(color, opacity: opacity))
  gradient.add_color_stop(1, css(color, opacity: 0.0))
  sheet.pen.fill_style = gradient
  sheet.pen.fill_rect(-1, -1, 2, 2)
  sheet.pen.restore()
}

// Something that drifts off to the right comes back from beyond the left edge.
fn drifted(sheet: Sheet, laps: F64) -> F64 { (laps.floor_mod(1.0) * 1.8 - 0.4) * sheet.width }

fn draw_clouds(sheet: Sheet, weather: Weather, seconds: F64) {
  var rng = random.new(4)
  for _ in 0..14 {
    lowness = rng.float()
    x = drifted(sheet, rng.float() + seconds * (0.004 - 0.003 * lowness))
    center = vec2(x, horizon(sheet) * (0.1 + 0.6 * lowness))
    puff(sheet, center, sheet.width * (0.024 - 0.014 * lowness), 8.0, weather.sun, 0.5)
  }
}

fn draw_waves(sheet: Sheet, weather: Weather, seconds: F64) {
  var rng = random.new(1)
  for _ in 0..110 {
    nearness = rng.float().powi(2)
    swell = 0.5 + 0.5 * (seconds * 0.9 + rng.float() * tau).sin()
    x = drifted(sheet, rng.float() + seconds * 0.006 * nearness)
    y = horizon(sheet) + 2.0 + nearness * (sheet.height - horizon(sheet))
    half = sheet.width * (0.008 + 0.03 * nearness) * (0.5 + swell)
    color = css(weather.haze, opacity: 0.4 * swell)
    sheet.line([vec2(x - half, y), vec2(x, y - nearness), vec2(x + half, y)], color, 0.6 + nearness)
  }
}

// The steam goes straight up, since a wind would give the bearing away.
pub fn draw_steam(sheet: Sheet, vent: Pixel, seconds: F64, opacity: F64) {
  for i in 0..36 {
    age = (seconds * 0.07 + F64(i) / 36.0).floor_mod(1.0)
    center = vent + vec2((F64(i) * 2.4 + age * 3.0).sin() * 0.018, -0.26) * age * sheet.width
    color = rgb(0xffffff).mix(rgb(0x8d8790), F64(i % 3) * 0.3)
    puff(
      sheet,
      center,
      sheet.width * (0.007 + 0.045 * age),
      1.1,
      color,
      0.8 * (1.0 - age) * opacity,
    )
  }
}

pub fn draw_fog(sheet: Sheet, weather: Weather, seconds: F64, thickness: F64) {
  var rng = random.new(2)
  for i in 0..34 {
    x = drifted(sheet, F64(i) * 0.618 + seconds * (0.004 + 0.008 * rng.float()))
    center = vec2(x, horizon(sheet) * (0.38 + 0.56 * F64(i) / 34.0))
    color = weather.haze.mix(if i % 3 == 0 { weather.sky } else { rgb(0xffffff) }, 0.55)
    puff(sheet, center, sheet.width * (0.06 + 0.05 * rng.float()), 3.0, color, 0.85 * thickness)
  }
}

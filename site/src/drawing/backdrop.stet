// The sky and the sea. They look the same from every spot, so they give nothing away.
import browser
import math { tau }
import random
import vectors { vec2 }
import ./colors { Color, css }
import ./panorama { horizon }
import ./sheet { Pixel, Sheet }
import ./weather { Weather }

pub fn draw_backdrop(sheet: Sheet, weather: Weather, seconds: F64) {
  wash(sheet, 0.0, horizon(sheet), weather.sky, weather.haze)
  draw_clouds(sheet, weather, seconds)
  wash(sheet, horizon(sheet), sheet.height, weather.sea.mix(weather.haze, 0.35), weather.sea)
  draw_waves(sheet, weather, seconds)
}

fn wash(sheet: Sheet, top: F64, bottom: F64, from: Color, to: Color) {
  gradient = sheet.pen.create_linear_gradient(0, top, 0, bottom)
  gradient.add_color_stop(0, css(from))
  gradient.add_color_stop(1, css(to))
  sheet.pen.fill_style = gradient
  sheet.pen.fill_rect(0, top, sheet.width, bottom - top)
}

// A soft oval, which is `stretch` times as wide as it's high.
fn puff(sheet: Sheet, center: Pixel, radius: F64, stretch: F64, color: Color, opacity: F64) {
  sheet.pen.save()
  sheet.pen.transform(radius * stretch, 0, 0, radius, center.x, center.y)
  gradient = sheet.pen.create_radial_gradient(0, 0, 0, 0, 0, 1)
  gradient.add_color_stop(0.25, css(color, opacity: opacity))
  gradient.add_color_stop(1, css(color, opacity: 0.0))
  sheet.pen.fill_style = gradient
  sheet.pen.fill_rect(-1, -1, 2, 2)
  sheet.pen.restore()
}

// Something that drifts off to the right comes back from beyond the left edge.
fn drifted(sheet: Sheet, laps: F64) -> F64 { (laps.floor_mod(1.0) * 1.8 - 0.4) * sheet.width }

fn draw_clouds(sheet: Sheet, weather: Weather, seconds: F64) {
  var rng = random.new(4)
  for _ in 0..14 {
    lowness = rng.float()
    x = drifted(sheet, rng.float() + seconds * (0.004 - 0.003 * lowness))
    center = vec2(x, horizon(sheet) * (0.1 + 0.6 * lowness))
    puff(sheet, center, sheet.width * (0.024 - 0.014 * lowness), 8.0, weather.sun, 0.5)
  }
}

fn draw_waves(sheet: Sheet, weather: Weather, seconds: F64) {
  var rng = random.new(1)
  for _ in 0..110 {
    nearness = rng.float().powi(2)
    swell = 0.5 + 0.5 * (seconds * 0.9 + rng.float() * tau).sin()
    x = drifted(sheet, rng.float() + seconds * 0.006 * nearness)
    y = horizon(sheet) + 2.0 + nearness * (sheet.height - horizon(sheet))
    half = sheet.width * (0.008 + 0.03 * nearness) * (0.5 + swell)
    color = css(weather.haze, opacity: 0.4 * swell)
    sheet.line([vec2(x - half, y), vec2(x, y - nearness), vec2(x + half, y)], color, 0.6 + nearness)
  }
}

// Paints the land as it looks from a boat, a column of pixels for each line of sight.
import vectors { vec2, vec3 }
import ../rules/contours { interval }
import ../rules/sight { Ground, Ray, ray_across }
import ../rules/terrain { Point, Terrain, mix }
import ../rules/waters { Spot }
import ./colors { Color, land_tint }
import ./weather { Weather }

// Land whose height equals its distance is drawn this many widths of the view high. That stretches
// heights by about a third, as a sailor's sketch does.
pub const height_scale = 0.68

// The sky is this many widths of the view high.
pub const sky_height = 0.42

// A crest gets a line of ink if it hides at least this many meters of land behind it.
const least_hidden = 160.0

// `pixels` has four bytes for each pixel above the horizon. `crests` has, for each column, the
// places where the land stands out against the sky or against other land.
pub data Relief { columns: Int, rows: Int, pixels: List<u8>, crests: List<List<Ground>> }

// A piece of ground that can be seen, with its color.
data Patch { ground: Ground, color: Color }

pub fn Relief.new(
  terrain: Terrain,
  spot: Spot,
  weather: Weather,
  columns: Int,
  shows_rings: Bool,
) -> Relief {
  rows = (F64(columns) * sky_height).ceil().to_int_clamped(1, columns)
  var relief = Relief { columns, rows, pixels: List.filled(4 * columns * rows, u8(0)), crests: [] }
  for column in 0..columns {
    ray = ray_across(spot, (F64(column) + 0.5) / F64(columns))
    var patches = List<Patch>()
    ray.walk(terrain, ground => {
      if ground.is_visible {
        patches.push(Patch { ground, color: color_of(terrain, ray, ground, weather) })
      }
    })

    relief.paint_column(column, patches, shows_rings)
    relief.crests.push(crests_of(patches))
  }

  relief
}

// The sun is always over the left shoulder, so the shadows don't give the bearing away.
fn color_of(terrain: Terrain, ray: Ray, ground: Ground, weather: Weather) -> Color {
  here = ray.at(ground.distance)
  rightward = slope(terrain, here, vec2(ray.heading.y, -ray.heading.x))
  onward = slope(terrain, here, ray.heading)
  sunlit = (0.85 * rightward + 0.25 * onward + 0.5) / vec3(rightward, onward, 1.0).length()
  light = weather.shade.mix(weather.sun, sunlit.clamp(0.0, 1.0))
  haze = ((ground.distance - 1500.0) / 6000.0).clamp(0.0, 1.0)
  (land_tint(ground.height).times(light) / 255.0).mix(weather.haze, haze)
}

fn slope(terrain: Terrain, here: Point, toward: Point) -> F64 {
  (terrain.height_at(here + toward * 20.0) - terrain.height_at(here - toward * 20.0)) / 40.0
}

// Fills a column from the horizon up, blending from each patch to the next.
fn Relief.paint_column(edit self, column: Int, patches: [Patch], shows_rings: Bool) {
  scale = F64(@columns) * height_scale
  var row = 0
  for i, upper in patches {
    lower = patches[max(i - 1, 0)]
    is_joined = i > 0 and upper.ground.distance - lower.ground.distance < least_hidden
    (bottom, top) = (lower.ground.rise * scale, upper.ground.rise * scale)
    while F64(row) + 0.5 < top and row < @rows {
      share = if is_joined { (F64(row) + 0.5 - bottom) / (top - bottom) } else { 1.0 }
      height = mix(lower.ground.height, upper.ground.height, share)
      ring = if shows_rings { ring_cover(height, upper.ground.distance / scale) } else { 0.0 }
      @put(column, row, lower.color.mix(upper.color, share) * (1.0 - 0.4 * ring))
      row += 1
    }
  }
}

// How much of a pixel is covered by the nearest of the chart's rings.
fn ring_cover(height: F64, meters_a_pixel: F64) -> F64 {
  nearest_ring = max((height / F64(interval)).round(), 1.0) * F64(interval)
  max(1.0 - (height - nearest_ring).abs() / (1.8 * meters_a_pixel), 0.0)
}

// Rows are counted up from the horizon.
fn Relief.put(edit self, column: Int, row: Int, color: Color) {
  at = 4 * ((@rows - 1 - row) * @columns + column)
  @pixels[at] = u8(color.x.to_int_clamped(0, 255))
  @pixels[at + 1] = u8(color.y.to_int_clamped(0, 255))
  @pixels[at + 2] = u8(color.z.to_int_clamped(0, 255))
  @pixels[at + 3] = 255
}

fn crests_of(patches: [Patch]) -> List<Ground> {
  var crests = List<Ground>()
  for i, patch in patches {
    next = patches.get(i + 1)?.ground.distance else F64.infinity()
    if next - patch.ground.distance >= least_hidden { crests.push(patch.ground) }
  }

  crests
}

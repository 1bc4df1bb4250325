// Raises a volcanic island. The shapes here only fill in the grid, and are then forgotten.
import math { tau }
import random { Rng }
import vectors { vec2 }
import extra/perlin { Noise }
import ./island { Island }
import ./terrain { Point, Terrain, land_radius, mix }

// No two vents are closer than this many meters.
const vent_gap = 760.0

// Where two slopes come within this many meters of each other, they blend into a saddle.
const saddle_blend = 110.0

// A cone is stretched along `axis`, which has a length of 1.
data Cone { vent: Point, height: F64, radius: F64, axis: Point, stretch: F64, gullies: Noise }

pub fn erupt(edit rng: Rng, cone_count: Int) -> Island {
  var cones = List<Cone>()
  for rank, vent in scatter_vents(edit rng, cone_count) {
    height = mix(900.0, 380.0, F64(rank) / F64(cone_count)) + between(edit rng, -45.0, 45.0)
    cones.push(Cone {
      vent,
      height,
      radius: 380.0 + height * between(edit rng, 0.75, 1.05),
      axis: any_direction(edit rng),
      stretch: between(edit rng, 1.0, 1.25),
      gullies: Noise { grid_spacing: 0.75, seed: rng.next(), octaves: 2 },
    })
  }

  swell = Noise { grid_spacing: 1100.0, seed: rng.next(), octaves: 3 }
  Island(Terrain(point => ground_height(cones, swell, point)))
}

// The first vents get the highest cones, so they're kept near the middle, where they fit in the
// view.
fn scatter_vents(edit rng: Rng, count: Int) -> List<Point> {
  var vents: List<Point> = [any_direction(edit rng) * between(edit rng, 250.0, 700.0)]
  for _ in 0..500 {
    if vents.size >= count { break }
    farthest = min(700.0 + 200.0 * F64(vents.size), 1300.0)
    vent = any_direction(edit rng) * between(edit rng, 600.0, farthest)
    if vents.all(other => (other - vent).length() >= vent_gap) { vents.push(vent) }
  }

  vents
}

fn ground_height(cones: [Cone], swell: Noise, point: Point) -> F64 {
  // The ground drops away before the edge of the land, so that the coast is never cut off.
  overshoot = max(point.length() - F64(land_radius - 450), 0.0)
  drop = (overshoot / 35.0).powi(2)
  if drop > 450.0 { return -drop }

  warp = vec2(swell.sample(point.x, point.y), swell.sample(point.y + 9000.0, point.x))
  var height = -300.0
  for cone in cones { height = blend(height, cone.height_at(point + warp * 110.0)) }
  height + 30.0 * warp.x - drop
}

// A cone is steepest at its top, and flattens into an apron that goes on under the sea.
fn Cone.height_at(self, point: Point) -> F64 {
  offset = point - @vent
  out = vec2(offset.dot(@axis) / @stretch, offset.cross(@axis) * @stretch).length() / @radius
  apron = 0.3 * (1.0 - out)
  if out >= 1.0 { return @height * apron }

  // Gullies depend mostly on the direction from the vent, so they run down the slope.
  direction = offset.normalize_or_zero() * (1.0 + 0.4 * out)
  gully = @gullies.sample(direction.x, direction.y).abs() - 0.3
  @height * (apron + 0.7 * (1.0 - out).pow(1.7) - 0.36 * gully * out * (1.0 - out))
}

// The greater of two heights, rounded off where they're close.
fn blend(a: F64, b: F64) -> F64 {
  closeness = max(saddle_blend - (a - b).abs(), 0.0)
  max(a, b) + closeness * closeness / (4.0 * saddle_blend)
}

fn between(edit rng: Rng, low: F64, high: F64) -> F64 { mix(low, high, rng.float()) }

fn any_direction(edit rng: Rng) -> Point {
  angle = between(edit rng, 0.0, tau)
  vec2(angle.cos(), angle.sin())
}

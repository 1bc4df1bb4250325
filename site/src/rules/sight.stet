// What an eye at sea level sees, as it faces the middle of the island.
import ./terrain { Point, Terrain, land_radius }
import ./waters { Spot, direction }

// The view spans this many radians, or 110 degrees, which takes in all the land from any spot.
pub const field_of_view = 1.92

// The ground is sampled this many meters apart, which is twice in each cell of the grid.
const stride = 12.5

// A line of sight. Its heading has a length of 1.
pub data Ray { eye: Point, heading: Point }

// `across` runs from 0 at the left edge of the view to 1 at the right.
pub fn ray_across(spot: Spot, across: F64) -> Ray {
  Ray {
    eye: spot.point(),
    heading: direction(spot.angle() + (across - 0.5) * field_of_view) * -1.0,
  }
}

// How far across the view a point appears.
pub fn across_of(spot: Spot, point: Point) -> F64 {
  ahead = spot.point() * -1.0
  toward = point - spot.point()
  0.5 + toward.cross(ahead).atan2(toward.dot(ahead)) / field_of_view
}

pub fn Ray.at(self, distance: F64) -> Point { @eye + @heading * distance }

// Land on a line of sight. Its `rise` is its height over its distance, or how high it looks.
pub data Ground { distance: F64, height: F64, rise: F64, is_visible: Bool }

// Where the ground is sampled along a ray: `count` times, from `first` meters out.
pub data Samples { first: F64, count: Int }

// Only the part of the ray that's within the land's radius can meet any.
pub fn Ray.samples(self) -> Samples {
  midway = -@eye.dot(@heading)
  half_chord = max(F64(land_radius).powi(2) - @at(midway).length_squared(), 0.0).sqrt()
  Samples { first: midway - half_chord, count: (2.0 * half_chord / stride).ceil().to_int_clamped() }
}

pub fn Samples.distance(self, step: Int) -> F64 { @first + F64(step) * stride }

// The land at this distance, if the nearer land looks as high as `highest`. All that the game shows
// or judges of a view comes through here.
fn Ray.ground_at(self, terrain: Terrain, distance: F64, highest: F64) -> Ground? {
  height = terrain.height_at(@at(distance))
  if not (height > 0.0) { return none }
  rise = height / distance
  Ground { distance, height, rise, is_visible: rise > highest }
}

// Visits the land along a ray, from near to far.
pub fn Ray.walk(self, terrain: Terrain, visit: fn(Ground)) {
  samples = @samples()
  var highest = 0.0
  for step in 0..samples.count {
    ground = @ground_at(terrain, samples.distance(step), highest) else continue
    visit(ground)
    if ground.is_visible { highest = ground.rise }
  }
}

// How high the grid looks at one of a ray's samples, or 0 if that's sea or isn't within a distance.
pub spec fn Ray.rise_at(self, terrain: Terrain, step: Int, within: F64) -> F64 {
  distance = @samples().distance(step)
  height = terrain.height_at(@at(distance))
  if distance < within and height > 0.0 { height / distance } else { 0.0 }
}

// The land that looks highest along a ray, of all that's nearer than `within`.
pub fn Ray.crest(self, terrain: Terrain, within: F64 = F64.infinity()) -> Ground? {
  claim every step in 0..@samples().count {
    not (@rise_at(terrain, step, within) > (result?.rise else 0.0))
  }

  claim if result is some(crest) {
    crest.rise > 0.0
      and crest.distance < within
      and any step in 0..@samples().count { identical(crest.rise, @rise_at(terrain, step, within)) }
  }

  samples = @samples()
  var crest: Ground? = none
  for step in 0..samples.count {
    invariant every done in 0..step {
      not (@rise_at(terrain, done, within) > (crest?.rise else 0.0))
    }

    invariant if crest is some(top) {
      top.rise > 0.0
        and top.distance < within
        and any done in 0..step { identical(top.rise, @rise_at(terrain, done, within)) }
    }

    ground = @ground_at(terrain, samples.distance(step), crest?.rise else 0.0) else continue
    if ground.is_visible and ground.distance < within { crest = ground }
  }

  crest
}

// The stretches of land along a ray that nearer land hides, as their near and far distances.
pub fn Ray.hidden_stretches(self, terrain: Terrain) -> List<(F64, F64)> {
  var stretches = List<(F64, F64)>()
  @walk(terrain, ground => {
    if ground.is_visible { return }
    (near, far) = (ground.distance - stride / 2.0, ground.distance + stride / 2.0)
    if edit stretches.last() is some(last) and last.1.is_near(near, 1.0) {
      last.1 = far
    } else {
      stretches.push((near, far))
    }
  })

  stretches
}

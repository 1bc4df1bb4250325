import random
import vectors { vec2 }
import ./eruption { erupt }
import ./shapes { spot_at, twin_peaks }
import ./waters { nearest }

// Even from the nearest water, no land is outside the view.
expect 2.0 * (F64(land_radius) / F64(nearest)).asin() < field_of_view

test "east is on the right from the south, and on the left from the north" {
  // A point that's 600 m aside at 3,000 m is 0.1974 radians from straight ahead.
  expect across_of(spot_at(180), vec2(600.0, 0.0)).is_near(0.6028, 0.0001)
  expect across_of(spot_at(0), vec2(600.0, 0.0)).is_near(0.3972, 0.0001)
}

test "a point on a ray appears where that ray is" (spot: Spot, part: u8) {
  across = F64(part) / 255.0
  expect across_of(spot, ray_across(spot, across).at(1000.0)).is_near(across, 1e-9)
}

test "a near peak hides the valley behind it, but not a higher top" {
  // From the east, the 500 m top is 2,400 m off. Its line meets the far slope at 3,410 m.
  ray_across(spot_at(90), 0.5).walk(twin_peaks().terrain, ground => {
    expect ground.is_visible == (ground.distance < 2401.0 or 3410.0 < ground.distance < 3601.0)
  })
}

test "the hidden land runs from each crest to the next slope in sight, or to the far coast" {
  stretches = ray_across(spot_at(90), 0.5).hidden_stretches(twin_peaks().terrain)
  expect stretches.size == 2
  expect stretches[0].0.is_near(2400.0, stride) and stretches[0].1.is_near(3410.0, stride)
  expect stretches[1].0.is_near(3600.0, stride) and stretches[1].1.is_near(4500.0, stride)
}

// The claims about crests take the samples on trust.
test "a ray's samples are 12.5 m apart, and leave out no place where there can be land" (
  spot: Spot,
  part: u8,
) {
  ray = ray_across(spot, F64(part) / 255.0)
  samples = ray.samples()
  expect (samples.distance(7) - samples.distance(6)).is_near(12.5, 1e-9)
  for meters in 0..6000 by 10 {
    if ray.at(F64(meters)).length() >= 2099.999 { continue }
    expect samples.first <= F64(meters) <= samples.distance(samples.count)
  }
}

test "the crest that's judged is the last visible land that's painted" {
  var rng = random.new(each(0..3))
  terrain = erupt(edit rng, 6).terrain
  for degrees in 0..360 by 15 {
    for column in 0..=20 {
      ray = ray_across(spot_at(degrees), F64(column) / 20.0)
      var last: Ground? = none
      ray.walk(terrain, ground => if ground.is_visible { last = ground })
      expect ray.crest(terrain) == last
    }
  }
}

const north = Spot { bearing: 0, range: 3000 }
const east = Spot { bearing: 900, range: 3000 }

expect (east.point() - vec2(3000.0, 0.0)).length() < 1e-6
expect north.meters_to(east) == 4240

// The claims about points and about distant twins both take this distance on trust.
test "the distance between spots is the law of cosines', to the nearest ten" (a: Spot, b: Spot) {
  (one, other) = (F64(a.range), F64(b.range))
  between = (F64(a.bearing - b.bearing) / 10.0).to_radians()
  exact = max(one * one + other * other - 2.0 * one * other * between.cos(), 0.0).sqrt()
  expect a.meters_to(b) % 10 == 0 and F64(a.meters_to(b)).is_near(exact, 5.001)
}

expect [154, 156].map(out => north.meters_to(north.moved(outward: out))) == [150, 160]
expect Spot { bearing: 0, range: 3400 }.meters_to(Spot { bearing: 1800, range: 3400 }) == 6800

test "a point on the land or far out at sea gives the nearest open water" {
  expect Spot.nearest_to(vec2(-300.0, 0.0)) == Spot { bearing: 2700, range: 2600 }
  expect Spot.nearest_to(vec2(5000.0, -5000.0)) == Spot { bearing: 1350, range: 3400 }
  expect Spot.nearest_to(vec2(0.0, 0.0)) == Spot { bearing: 0, range: 2600 }
}

test "a spot is the nearest one to its own point" (spot: Spot) {
  expect Spot.nearest_to(spot.point()) == spot
}

test "each compass point covers 45 degrees" {
  names = [224, 225, 1800, 3374, 3375].map(by => north.moved(clockwise: by).compass_point())
  expect names == ["north", "northeast", "south", "northwest", "north"]
}

test "a passage takes the short way across north" {
  (from, to) = (Spot { bearing: 3500, range: 2600 }, Spot { bearing: 300, range: 3400 })
  expect along(from, to, 500) == Spot { bearing: 100, range: 3000 }
  expect along(to, from, 250) == Spot { bearing: 200, range: 3200 }
}

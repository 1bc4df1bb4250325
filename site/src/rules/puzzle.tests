import ./shapes { Cone, island_of, spot_at, twin_peaks }

// The worst case is midway between four samples, which is 150 m out and 137 m round.
test "all open water is within 200 m of a sampled spot" (spot: Spot) {
  expect sampled_spots.any(sample => spot.meters_to(sample) <= 200)
}

test "the samples are every fifth degree, at three distances" {
  expect Set.of(sampled_spots).size == 216
  expect sampled_spots.all(spot => spot.bearing % 50 == 0 and spot.range is 2700 | 3000 | 3300)
}

test "a lone cone looks the same from all round, so it makes no puzzle" {
  expect Puzzle.choose(island_of([Cone { height: 800.0 }]), sampled_spots) is none
}

test "a view that the far side shares is passed over for one that it doesn't" {
  // The equal peaks in the west and east look the same from the south as from the north. The low
  // one in the north is then lost against the middle peak, but it stands clear from the west.
  island = island_of([
    Cone { height: 700.0 },
    Cone { x: -800.0, height: 500.0 },
    Cone { x: 800.0, height: 500.0 },
    Cone { y: 1400.0, height: 360.0 },
  ])
  expect Puzzle.choose(island, [spot_at(180), spot_at(270)])?.answer == spot_at(270)
}

test "a view with no twin is taken at once" {
  expect Puzzle.choose(twin_peaks(), [spot_at(130), spot_at(50)])?.answer == spot_at(130)
}

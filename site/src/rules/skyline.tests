import random
import ./eruption { erupt }
import ./shapes { Cone, island_of, spot_at, twin_peaks }
import ./truths { modeled_skyline }

test "a cone looks as high as its height over its distance" {
  terrain = island_of([Cone { height: 780.0 }]).terrain
  expect skyline_from(terrain, spot_at(180, range: 2600), columns: 3) == [0, 3000, 0]
  expect skyline_from(terrain, spot_at(90, range: 3000), columns: 3) == [0, 2600, 0]
}

test "the high western peak is on the left from the south, and on the right from the north" {
  terrain = twin_peaks().terrain
  from_south = skyline_from(terrain, spot_at(180))
  expect from_south.find(from_south.max() else 0) == 43
  expect likeness(skyline_from(terrain, spot_at(0)), from_south.reversed()) == 100
}

// The claims about twins take these skylines on trust, and the painted ones are traced separately.
test "the skylines that are compared match the plain model, in all 110 columns" {
  var rng = random.new(each(0..3))
  terrain = erupt(edit rng, 6).terrain
  spot = spot_at(rng.below(360), range: each(2700, 3300))
  rises = skyline_from(terrain, spot)
  expect rises.size == 110
  for column, rise in rises {
    modeled = modeled_skyline(terrain, spot, (F64(column) + 0.5) / 110.0)

    // That's two pixels of a view that's 700 wide.
    expect (0.68 * F64(rise) / 10_000.0).is_near(modeled, 0.003)
  }
}

expect likeness([0, 10, 30], [10, 20, 20]) == 50
expect likeness([5, 0], [0, 5]) == 0
expect likeness([1000], [999]) == 99
expect likeness([0, 0], [0, 0]) == 100

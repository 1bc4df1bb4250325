import ./shapes { Cone, island_of, spot_at, twin_peaks }

test "a cone looks as high as its height over its distance" {
  terrain = island_of([Cone { height: 780.0 }]).terrain
  expect skyline_from(terrain, spot_at(180, range: 2600), columns: 3) == [0, 3000, 0]
  expect skyline_from(terrain, spot_at(90, range: 3000), columns: 3) == [0, 2600, 0]
}

test "the high western peak is on the left from the south, and on the right from the north" {
  terrain = twin_peaks().terrain
  from_south = skyline_from(terrain, spot_at(180))
  expect from_south.find(from_south.max() else 0) == 43
  expect likeness(skyline_from(terrain, spot_at(0)), from_south.reversed()) == 100
}

expect likeness([0, 10, 30], [10, 20, 20]) == 50
expect likeness([5, 0], [0, 5]) == 0
expect likeness([1000], [999]) == 99
expect likeness([0, 0], [0, 0]) == 100

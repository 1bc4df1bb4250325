import ./shapes { Cone, island_of, twin_peaks }

test "summits are numbered from the highest down" {
  expect twin_peaks().summits == [
    Summit { number: 1, node: Node { east: -24, north: 0 }, height: 900 },
    Summit { number: 2, node: Node { east: 24, north: 0 }, height: 500 },
  ]
}

test "a low hill isn't a summit, and nor is a knob beside a higher top" {
  island = island_of([
    Cone { height: 600.0 },
    Cone { x: 200.0, height: 550.0 },
    Cone { y: 1200.0, height: 249.0 },
  ])
  expect island.summits.map(summit => summit.height) == [600]
}

test "a top that lies between four equal nodes counts once" {
  expect island_of([Cone { x: 12.5, y: 12.5, height: 600.0 }]).summits.size == 1
}

test "the open sea has no summits" { expect island_of([]).summits.is_empty() }

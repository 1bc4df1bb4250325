test "a tilted plane reads back exactly, on the nodes and between them" {
  terrain = Terrain(point => 500.0 + point.x / 5.0 - point.y / 25.0)
  expect terrain.height(Node { east: 4, north: -2 }) == 522
  expect terrain.height_at(vec2(110.0, -60.0)).is_near(524.4, 1e-9)
}

test "land that would lie offshore is sunk" {
  terrain = Terrain(_ => 300.0)
  expect terrain.height_at(vec2(2075.0, 0.0)) == 300.0
  expect terrain.height_at(vec2(2100.0, 0.0)) < 0.0
  expect terrain.height_at(vec2(-1500.0, 1500.0)) < 0.0
}

test "beyond the grid there's only the sea floor" {
  terrain = Terrain(_ => 300.0)
  expect terrain.height_at(vec2(each(-2401.0, 2400.0, 1e300, F64.nan()), 0.0)) == -200.0
}

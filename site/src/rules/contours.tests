import random
import vectors { vec2 }
import ./eruption { erupt }
import ./shapes { Cone, island_of, twin_peaks }

test "a cone's ring is a circle round its top" {
  rings = rings_at(island_of([Cone { x: 300.0, y: -200.0, height: 800.0 }]).terrain, 300)
  expect rings.size == 1
  expect rings[0].points.all(point => (point - vec2(300.0, -200.0)).length().is_near(500.0, 1.0))
}

test "two peaks share a ring below their saddle, and have one each above it" {
  terrain = twin_peaks().terrain
  expect [0, 99, 100, 499, 500, 900].map(level => rings_at(terrain, level).size)
    == [1, 1, 2, 2, 1, 0]
}

test "a crater has an inner ring too" {
  terrain = Terrain(point => 500.0 - (point.length() - 600.0).abs())
  radii = rings_at(terrain, 300).map(ring => (ring.points[0].length() / 10.0).round())
  expect radii == [80.0, 40.0]
}

test "every ring is closed, and lies where the skylines find that height" {
  var rng = random.new(each(0..3))
  terrain = erupt(edit rng, 5).terrain
  for level in 0..1000 by interval {
    for ring in rings_at(terrain, level) {
      for i, point in ring.points {
        expect terrain.height_at(point).is_near(F64(level), 1e-6)
        expect (ring.points[(i + 1) % ring.points.size] - point).length() < 36.0
      }
    }
  }
}

test "each label gives the height of the ground under it, and none crowds a summit" {
  island = island_of([Cone { height: 650.0 }])
  labels = height_labels(island, levels_of(island), 200.0)
  expect labels.map(label => label.words) == ["400", "300", "200", "100"]
  expect labels.all(label => label.words == island.terrain.height_at(label.point).to_fixed(0))
}

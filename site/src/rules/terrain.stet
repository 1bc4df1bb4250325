// The grid of heights. The chart, the summits and every skyline are all read from it.
import json { Json }
import vectors { Vec2, vec2 }

// Meters east (x) and north (y) of the middle of the island.
pub type Point = Vec2<F64>

// Neighboring nodes are this many meters apart.
pub const spacing = 25

// The grid runs this many nodes each way from its middle.
pub const reach = 96
pub const side = 2 * reach + 1

// There's no land this many meters from the middle, or farther.
pub const land_radius = 2100

pub const sea_floor = -200

pub type Offset = Int where -reach <= it <= reach
pub data Node { east: Offset, north: Offset }
pub Node is Json

pub fn Node.point(self) -> Point { vec2(F64(@east * spacing), F64(@north * spacing)) }

pub fn Node.is_offshore(self) -> Bool {
  (@east * @east + @north * @north) * spacing * spacing >= land_radius * land_radius
}

fn Node.index(self) -> Int { (@north + reach) * side + @east + reach }

fn node_at(index: Int) -> Node {
  require 0 <= index < side * side

  Node { east: index % side - reach, north: index / side - reach }
}

// Heights are in meters above the sea, in rows from south to north.
pub type Terrain { heights: List<Int> }
  claim @heights.size == side * side
  claim every index in 0..side * side {
    if node_at(index).is_offshore() { @heights[index] < 0 }
  }

// Asks for the height of each node, and sinks any land that would lie offshore.
pub fn Terrain.new(height_of: fn(Point) -> F64) -> Terrain {
  var heights = List<Int>()
  for index in 0..side * side {
    node = node_at(index)
    height = height_of(node.point()).round().to_int_clamped(sea_floor, 9000)
    heights.push(if node.is_offshore() { min(height, -1) } else { height })
  }

  Terrain { heights }
}

pub fn Terrain.height(self, node: Node) -> Int {
  claim if node.is_offshore() { result < 0 }

  @heights[node.index()]
}

// The height at any point, blended from the four nodes around it.
pub fn Terrain.height_at(self, point: Point) -> F64 {
  x = point.x / F64(spacing) + F64(reach)
  y = point.y / F64(spacing) + F64(reach)
  if not (0.0 <= x < F64(side - 1) and 0.0 <= y < F64(side - 1)) { return F64(sea_floor) }

  (column, row) = (x.to_int_clamped(0, side - 2), y.to_int_clamped(0, side - 2))
  at = row * side + column
  south = mix(F64(@heights[at]), F64(@heights[at + 1]), x - F64(column))
  north = mix(F64(@heights[at + side]), F64(@heights[at + side + 1]), x - F64(column))
  mix(south, north, y - F64(row))
}

pub fn mix(from: F64, to: F64, share: F64) -> F64 { from + (to - from) * share }

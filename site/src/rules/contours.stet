// Rings of equal height, traced through the grid by marching squares.
import ./island { Island }
import ./terrain { Node, Point, Terrain, reach }

// The chart has a ring at every multiple of this many meters.
pub const interval = 100

// A closed line with the higher ground on its left.
pub data Ring { points: List<Point> }

// An edge of the grid that a ring passes through.
data Crossing { high: Node, low: Node }

// The rings round all the ground that's higher than `level`.
pub fn rings_at(terrain: Terrain, level: Int) -> List<Ring> {
  var links = Map<Crossing, Crossing>()
  for north in -reach..reach {
    for east in -reach..reach { link_cell(edit links, terrain, level, Node { east, north }) }
  }

  var rings = List<Ring>()
  for start in links.keys() {
    var points = List<Point>(), crossing = start
    while links.swap_remove(crossing) is some(next) {
      points.push(crossing.point(terrain, level))
      crossing = next
    }

    if not points.is_empty() { rings.push(Ring { points }) }
  }

  rings
}

// Goes counterclockwise round a cell. Wherever that leaves the high ground, a ring runs across the
// cell to the edge where the high ground next begins.
fn link_cell(edit links: Map<Crossing, Crossing>, terrain: Terrain, level: Int, southwest: Node) {
  (east, north) = (southwest.east + 1, southwest.north + 1)
  corners = [
    southwest,
    Node { ..southwest, east },
    Node { east, north },
    Node { ..southwest, north },
  ]
  is_high = corners.map(corner => terrain.height(corner) > level)
  for i in 0..4 {
    if not is_high[i] or is_high[(i + 1) % 4] { continue }
    var j = i + 1
    while not is_high[(j + 1) % 4] { j += 1 }
    entry = Crossing { high: corners[i], low: corners[(i + 1) % 4] }
    links[entry] = Crossing { high: corners[(j + 1) % 4], low: corners[j % 4] }
  }
}

fn Crossing.point(self, terrain: Terrain, level: Int) -> Point {
  (top, bottom) = (terrain.height(@high), terrain.height(@low))
  @low.point().mix(@high.point(), F64(level - bottom) / F64(top - bottom))
}

pub data Level { height: Int, rings: List<Ring> }

// The chart's rings, from the coast up.
pub fn levels_of(island: Island) -> List<Level> {
  highest = island.summits.first()?.height else 0
  List.filled_by(highest.ceil_div(interval), i => {
    Level { height: i * interval, rings: rings_at(island.terrain, i * interval) }
  })
}

pub data HeightLabel { words: Text, point: Point }

// Writes each height above the coast once, wherever its rings are farthest from the summits and the
// other labels. A height is left out if that's under `least_room` meters.
pub fn height_labels(island: Island, levels: [Level], least_room: F64) -> List<HeightLabel> {
  var taken = island.summits.map(summit => summit.node.point()), labels = List<HeightLabel>()
  for level in reverse levels {
    point = level.rings.flat_map(ring => ring.points).max_by(it => room_at(it, taken)) else continue
    if level.height == 0 or room_at(point, taken) < least_room { continue }
    labels.push(HeightLabel { words: "{level.height}", point })
    taken.push(point)
  }

  labels
}

fn room_at(point: Point, taken: [Point]) -> F64 {
  taken.map(other => (other - point).length()).min() else F64.infinity()
}

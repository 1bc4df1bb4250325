// An island is a grid of heights, and the summits that were found on it.
import json { Json }
import ./terrain { Node, Terrain, reach }

// A hill is only numbered if it's at least this high.
const lowest_summit = 250

// A summit is the highest ground for this many nodes each way, which is 250 m.
const summit_spread = 10

pub data Summit { key number: Int, node: Node, height: Int }
pub Summit is Json

// Summits are numbered once, here, from the highest down. Nothing else can change them.
pub type Island { pub readonly terrain: Terrain, pub readonly summits: List<Summit> }
  claim every i, summit in @summits {
    summit.number == i + 1 and summit.height == @terrain.height(summit.node)
  }
  claim every summit in @summits { summit.height >= 250 }
  claim every i in 1..@summits.size { @summits[i - 1].height >= @summits[i].height }

// Whether no node that's this near is higher, or as high and farther to the northeast.
spec fn tops_all(terrain: Terrain, node: Node, spread: Int) -> Bool {
  every other: Node {
    if is_near(other, node, spread) { not outranks(terrain, other, node) }
  }
}

spec fn is_near(a: Node, b: Node, spread: Int) -> Bool {
  (a.east - b.east).abs() <= spread and (a.north - b.north).abs() <= spread
}

// Nodes are scanned in rows, from the southwest.
spec fn comes_before(node: Node, east: Int, north: Int) -> Bool {
  node.north < north or (node.north == north and node.east < east)
}

spec fn outranks(terrain: Terrain, a: Node, b: Node) -> Bool {
  if terrain.height(a) != terrain.height(b) { return terrain.height(a) > terrain.height(b) }
  a.north > b.north or (a.north == b.north and a.east > b.east)
}

spec fn is_top(terrain: Terrain, node: Node) -> Bool {
  terrain.height(node) >= 250 and tops_all(terrain, node, 10)
}

pub fn Island.new(take terrain: Terrain) -> Island {
  claim result.terrain == old terrain

  // The summits are just the nodes of 250 m or more that top all others for 250 m each way.
  claim every summit in result.summits { is_top(result.terrain, summit.node) }
  claim every node: Node {
    if is_top(result.terrain, node) {
      any summit in result.summits { summit.node == node }
    }
  }

  // No summit has two numbers.
  claim every j in 0..result.summits.size {
    every i in 0..j { result.summits[i].node != result.summits[j].node }
  }

  var tops = find_tops(terrain)
  tops.sort_by(node => -terrain.height(node))
  var summits = List<Summit>()
  for i, node in tops {
    invariant summits.size == i and every j in 0..i { summits[j].node == tops[j] }

    summits.push(Summit { number: i + 1, node, height: terrain.height(node) })
  }

  Island { terrain, summits }
}

fn find_tops(terrain: Terrain) -> List<Node> {
  claim every node: Node { result.has(node) == is_top(terrain, node) }
  claim every j in 0..result.size {
    every i in 0..j { result[i] != result[j] }
  }

  var tops = List<Node>()
  for north in -reach..reach + 1 {
    for east in -reach..reach + 1 {
      invariant every node: Node {
        tops.has(node) == (comes_before(node, east, north) and is_top(terrain, node))
      }

      here = Node { east, north }
      if is_summit(terrain, here) { tops.push(here) }
    }
  }

  tops
}

// Trying the nearest neighbors first rules out a slope quickly.
fn is_summit(terrain: Terrain, node: Node) -> Bool {
  claim result == is_top(terrain, node)

  terrain.height(node) >= lowest_summit
    and is_highest(terrain, node, 1)
    and is_highest(terrain, node, summit_spread)
}

// A tie goes to the northeast, so that a flat top counts once.
fn is_highest(terrain: Terrain, node: Node, spread: Int) -> Bool {
  require 0 <= spread <= reach
  claim result == tops_all(terrain, node, spread)

  own = (terrain.height(node), node.north, node.east)
  for north in max(node.north - spread, -reach)..min(node.north + spread, reach) + 1 {
    for east in max(node.east - spread, -reach)..min(node.east + spread, reach) + 1 {
      invariant every other: Node {
        if is_near(other, node, spread) and comes_before(other, east, north) {
          not outranks(terrain, other, node)
        }
      }

      if (terrain.height(Node { east, north }), north, east) > own { return false }
    }
  }

  true
}

// An island is a grid of heights, and the summits that were found on it.
import ./terrain { Node, Terrain, reach }

// A hill is only numbered if it's at least this high.
const lowest_summit = 250

// A summit is the highest ground for this many nodes each way, which is 250 m.
const summit_spread = 10

pub data Summit { key number: Int, node: Node, height: Int }

// Summits are numbered once, here, from the highest down. Nothing else can change them.
pub type Island { pub readonly terrain: Terrain, pub readonly summits: List<Summit> }
  claim every i, summit in @summits {
    summit.number == i + 1 and summit.height == @terrain.height(summit.node)
  }
  claim every i in 1..@summits.size { @summits[i - 1].height >= @summits[i].height }

pub fn Island.new(take terrain: Terrain) -> Island {
  var tops = List<Node>()
  for north in -reach..=reach {
    for east in -reach..=reach {
      node = Node { east, north }
      if is_summit(terrain, node) { tops.push(node) }
    }
  }

  tops.sort_by(node => -terrain.height(node))
  var summits = List<Summit>()
  for i, node in tops {
    summits.push(Summit { number: i + 1, node, height: terrain.height(node) })
  }

  Island { terrain, summits }
}

// Trying the nearest neighbors first rules out a slope quickly.
fn is_summit(terrain: Terrain, node: Node) -> Bool {
  terrain.height(node) >= lowest_summit
    and is_highest(terrain, node, 1)
    and is_highest(terrain, node, summit_spread)
}

// A tie goes to the northeast, so that a flat top counts once.
fn is_highest(terrain: Terrain, node: Node, spread: Int) -> Bool {
  own = (terrain.height(node), node.north, node.east)
  for north in max(node.north - spread, -reach)..=min(node.north + spread, reach) {
    for east in max(node.east - spread, -reach)..=min(node.east + spread, reach) {
      if (terrain.height(Node { east, north }), north, east) > own { return false }
    }
  }

  true
}

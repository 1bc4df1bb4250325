// The island's outline against the sky, and how alike two outlines are.
import ./sight { ray_across }
import ./terrain { Terrain }
import ./waters { Spot }

// Skylines are compared on this many lines of sight, which is one for each degree.
const compared_columns = 110

// How high the land looks, as ten thousand times its height over its distance.
pub type Rise = u16
pub const rise_scale = 10_000.0

pub type Percent = Int where 0 <= it <= 100

// The rise of the land in each column of the view, from left to right.
pub fn skyline_from(terrain: Terrain, spot: Spot, columns: Size = compared_columns) -> List<Rise> {
  claim result.size == columns

  List.filled_by(columns, column => rise_at(terrain, spot, (F64(column) + 0.5) / F64(columns)))
}

fn rise_at(terrain: Terrain, spot: Spot, across: F64) -> Rise {
  crest = ray_across(spot, across).crest(terrain) else return 0
  u16((crest.rise * rise_scale).round().to_int_clamped(0, 65_535))
}

// Lays one silhouette over the other, and gives the part that both cover as a share of the part
// that either covers, rounded down.
pub fn likeness(a: [Rise], b: [Rise]) -> Percent {
  require a.size == b.size
  spec shared = range_list(0, a.size).sum(i => Int(min(a[i], b[i])))
  spec covered = range_list(0, a.size).sum(i => Int(max(a[i], b[i])))
  claim if covered > 0 { result == shared * 100 / covered }
  claim if a == b { result == 100 }

  var both = 0, either = 0
  for i in 0..a.size {
    both += min(a[i], b[i])
    either += max(a[i], b[i])
  }

  if either == 0 { 100 } else { both * 100 / either }
}

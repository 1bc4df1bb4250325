import test_tabs { css, open_tab }
import ./rules/itinerary { puzzle_for }
import ./rules/terrain { Node }
import ./steps { badge_colors, chart_color, hex }

with test_tabs

test "each summit is listed with its height, and has its badge where the grid has its top" {
  tab = open_tab("/")
  summits = puzzle_for(3, :second).island.summits
  expect summits.size == 4
  expect tab.texts(css(".summits li")) == summits.map(top => "{top.number} {top.height} m")
  for i, summit in summits {
    // This looks a little to the side of the badge's figure.
    top = summit.node.point()
    expect hex(chart_color(tab, "#rings", top.x - 80.0, top.y)) == badge_colors[i]
  }
}

test "the chart's tints follow the grid's heights" {
  tab = open_tab("/")
  terrain = puzzle_for(3, :second).island.terrain
  tints = ["#eee5bd", "#ebd9a9", "#e8cc94", "#e3bd82"]
  var checked = 0, matched = 0
  for north in -80..80 by 5 {
    for east in -80..80 by 5 {
      node = Node { east, north }
      height = terrain.height(node)
      if height >= 400 or not (40 <= height % 100 <= 60) { continue }
      color = chart_color(tab, "#rings", node.point().x, node.point().y)
      checked += 1
      if hex(color) == tints[height / 100] { matched += 1 }
    }
  }

  // These places are midway between rings, but a label may cover a few of them.
  expect checked > 80 and checked - matched <= 5
}

import test_tabs { BrowserTab, css }
import ./rules/itinerary { puzzle_for }
import ./testing/chart_pixels { chart_color, shows_chart_of }
import ./testing/figures { badge_colors, hex }
import ./testing/page_text { caption }
import ./testing/steps {
  click_chart, look_at_38, open_game, point_at_chart, start_voyage, wait_for_frame,
}

with test_tabs

test "each summit is listed with its height, and has its badge where the grid has its top" {
  tab = open_game("/")
  summits = puzzle_for(21, :second).island.summits
  expect summits.size == 4
  expect tab.texts(css(".summits li")) == summits.map(top => "{top.number} {top.height} m")
  for i, summit in summits {
    // This looks a little to the side of the badge's figure.
    top = summit.node.point()
    expect hex(chart_color(tab, "#rings", top.x - 80.0, top.y)) == badge_colors[i]
  }
}

test "the chart's tints follow the grid's heights" {
  tab = open_game("/")
  terrain = puzzle_for(21, :second).island.terrain
  expect shows_chart_of(tab, terrain)
}

test "the boat follows a drag, and stays where it's let go" {
  tab = open_game("/")
  point_at_chart(tab, 0.0, 3000.0)
  tab.pointer_down()
  point_at_chart(tab, -3200.0, 0.0)
  tab.pointer_up()
  point_at_chart(tab, 3000.0, 0.0)
  wait_for_frame()
  expect caption(tab)[0] == "From the west (270°), 3.2 km out"
  expect hex(chart_color(tab, "#marks", -3200.0, -15.0)) == "#1d5666"
}

test "a click on the land puts the boat in the nearest open water, and a right click does nothing" {
  tab = open_game("/")
  click_chart(tab, 1000.0, 1000.0)
  tab.right_click(css(".chart"))
  expect caption(tab)[0] == "From the northeast (45°), 2.6 km out"
}

test "an interrupted touch lets go of the boat" {
  tab = open_game("/")
  tab.finger_down(css(".chart"), 20.0, 20.0)
  tab.cancel_touch()
  point_at_chart(tab, 3000.0, 0.0)
  expect caption(tab)[0] == "From the northwest (315°), 3.4 km out"
}

test "the arrow keys steer, go on while they're held, and stop at the edge of the open water" {
  tab = open_game("/")
  tab.focus(css(".chart"))
  tab.key_down("left")
  for _ in 0..4 { tab.key_repeat("left") }
  tab.key_up("left")
  tab.press("right")
  for _ in 0..6 { tab.press("up") }
  tab.press("down")
  expect caption(tab)[0] == "From the south (190°), 2.7 km out"
}

test "with no boat yet, any arrow key launches one in the south" {
  set_time_limit(2m)
  tab = look_at_38()
  tab.press(each("left", "right", "up", "down"))
  expect tab.is_visible("Your boat is in the south (180°), 3.0 km out.")
}

test "the far side of the highest summit is shaded" {
  tab = open_game("/")
  top = puzzle_for(21, :second).island.summits[0].node.point()
  expect chart_color(tab, "#marks", top.x - 60.0, top.y + 250.0).a == 69
  expect chart_color(tab, "#marks", top.x - 20.0, top.y - 250.0).a == 0
}

fn shows_hint(tab: BrowserTab) -> Bool {
  wait_for_frame()
  List.filled_by(20, i => chart_color(tab, "#marks", F64(i * 13), 2980.0)).any(color => color.a > 0)
}

test "the chart asks for a boat from the first look until it has one" {
  tab = start_voyage()
  expect not shows_hint(tab)
  tab.click("Take a look")
  expect shows_hint(tab)
  click_chart(tab, 0.0, -3000.0)
  expect not shows_hint(tab)
}

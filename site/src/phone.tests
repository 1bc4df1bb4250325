// What a player can see of the reveal on a small screen.
import test_tabs { BrowserTab, css }
import ./rules/fixtures { at_island, varied_fixes }
import ./rules/shapes { spot_at }
import ./testing/page_text { caption }
import ./testing/steps { follow_link, guess, place_boat, resume, wait_for_frame }

with test_tabs

// Whether all of something is between the top of the screen and the buttons.
fn is_in_sight(tab: BrowserTab, selector: Str) -> Bool {
  box = tab.bounding_box(css(selector))
  box.y >= 0.0 and box.y + box.height <= tab.bounding_box(css(".orders > .row")).y
}

fn expect_whole_reveal(tab: BrowserTab) {
  parts = [".lookout", ".chart", ".orders h2", ".clue"]
  expect parts.filter(part => not is_in_sight(tab, part)) == []
  boxes = parts.map(part => tab.bounding_box(css(part)))
  for i in 1..boxes.size { expect not boxes[i - 1].overlaps(boxes[i]) }
  buttons = tab.bounding_boxes(css(".orders > .row > button"))
  expect not boxes.any(box => buttons.any(button => button.overlaps(box)))
  for box in boxes + buttons {
    expect box.x >= 0.0 and box.x + box.width <= 390.0 and box.y + box.height <= 800.0
  }
}

test "at 390 by 800, a clue is in sight with the result, the view, the chart and the buttons" {
  tab = follow_link(4242)
  tab.resize(390, 800)
  guess(tab, spot_at(180))
  wait_for_frame()
  expect tab.has_text(css(".clue"), "Summits 2 and 1 are farther apart in the sketch")
  expect_whole_reveal(tab)
  tab.type(css(".passage input"), "1000")
  expect caption(tab)[0] == "From the west (280°), 3.0 km out"
}

test "at 390 by 800, a long clue is in sight too, on an island of six summits" {
  set_time_limit(2m)
  (degrees, clue) = each(
    (80, "In the sketch, summit 2 is left of 1."),
    (100, "Summit 2 can be seen in the sketch."),
  )
  tab = resume(at_island(7, :fifth))
  tab.resize(390, 800)
  guess(tab, spot_at(degrees))
  wait_for_frame()
  expect tab.has_text(css(".clue"), clue)
  expect_whole_reveal(tab)
}

test "at 390 by 800, the reveal is in sight even if the player had scrolled before anchoring" {
  tab = follow_link(4242)
  tab.resize(390, 800)
  tab.click("Take a look")
  place_boat(tab, spot_at(100))
  tab.scroll_by(css(".chart"), 0.0, 2000.0)
  expect not is_in_sight(tab, ".lookout")
  tab.click("Drop anchor")
  wait_for_frame()
  expect_whole_reveal(tab)
}

test "at 390 by 800, clues of every length fit under a result that counts a second look" {
  set_time_limit(3m)
  fixes = varied_fixes(7)
  expect fixes.size == 8
  for fix in fixes {
    var trip = at_island(7, :fifth)
    expect trip.look(fix.answer) and trip.look(fix.answer)
    expect trip.anchor(fix.guess, fix.answer)
    tab = resume(trip)
    tab.resize(390, 800)
    wait_for_frame()
    expect_whole_reveal(tab)
    tab.close()
  }
}

test "on any narrow screen, the page says that there's more to read just when there is" {
  set_time_limit(3m)
  tab = resume(at_island(7, :fifth))
  guess(tab, spot_at(80))
  tab.type(css(".passage input"), "1000")
  for (width, height) in [
    (390, 780), (390, 720), (390, 664), (360, 600), (320, 480), (568, 320), (768, 1024),
    (390, 1100),
  ] {
    tab.resize(width, height)
    tab.scroll_by(css(".orders > .row"), 0.0, -2000.0)
    wait_for_frame()
    expect not tab.overflows_horizontally(css("html"))
    has_more = not is_in_sight(tab, ".clue") or not is_in_sight(tab, ".likeness")
    expect tab.is_visible("More to read") == has_more
    if not has_more { continue }

    sign = tab.bounding_box("More to read")
    expect sign.y >= 0.0 and sign.y + sign.height <= F64(height)
    expect sign.y >= tab.bounding_box(css(".orders > .row")).y
    expect not tab.overflows_horizontally(css(".orders > .row, .orders button"))
    tab.click("More to read")
    wait_for_frame()
    expect is_in_sight(tab, ".clue") and is_in_sight(tab, ".likeness")
    expect not tab.is_visible("More to read")
  }
}

test "a short wide screen has its buttons after the words, so it needs no sign" {
  tab = follow_link(4242)
  tab.resize(1000, 400)
  guess(tab, spot_at(0))
  wait_for_frame()
  expect tab.bounding_box(css(".likeness")).y < tab.bounding_box("Next island").y
  expect not tab.is_visible("More to read")
}

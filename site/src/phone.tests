// What a player can see of the reveal on a small screen.
import test_tabs { BrowserTab, css }
import ./rules/fixtures { at_island, varied_fixes }
import ./rules/shapes { spot_at }
import ./testing/page_text { caption }
import ./testing/screens {
  Screen, buttons, expect_above_buttons, expect_in_sight, expect_readable_in_one_press, pictures,
  resize, result_and_clue, reveal_words, upright_phone,
}
import ./testing/steps { follow_link, guess, place_boat, resume, wait_for_frame }

with test_tabs

fn expect_whole_reveal(tab: BrowserTab) {
  expect_in_sight(tab, upright_phone, pictures + result_and_clue + [buttons])
  expect_above_buttons(tab, pictures + result_and_clue)
}

test "at 390 by 800, a clue is in sight with the result, the view, the chart and the buttons" {
  tab = follow_link(4242)
  resize(tab, upright_phone)
  guess(tab, spot_at(180))
  wait_for_frame()
  expect tab.has_text(css(".clue"), "Summits 2 and 1 are farther apart in the sketch")
  expect_whole_reveal(tab)
  tab.type(css(".passage input"), "1000")
  expect caption(tab)[0] == "From the west (280°), 3.0 km out"
}

test "at 390 by 800, a long clue is in sight too, on an island of six summits" {
  set_time_limit(2m)
  (degrees, clue) = each(
    (80, "In the sketch, summit 2 is left of 1."),
    (100, "Summit 2 can be seen in the sketch."),
  )
  tab = resume(at_island(7, :fifth))
  resize(tab, upright_phone)
  guess(tab, spot_at(degrees))
  wait_for_frame()
  expect tab.has_text(css(".clue"), clue)
  expect_whole_reveal(tab)
}

test "at 390 by 800, the reveal is in sight even if the player had scrolled before anchoring" {
  tab = follow_link(4242)
  resize(tab, upright_phone)
  tab.click("Take a look")
  place_boat(tab, spot_at(100))
  tab.scroll_by(css(".chart"), 0.0, 2000.0)
  expect not upright_phone.holds(tab.bounding_box(css(".lookout")))
  tab.click("Drop anchor")
  wait_for_frame()
  expect_whole_reveal(tab)
}

test "at 390 by 800, clues of every length fit under a result that counts a second look" {
  set_time_limit(3m)
  fixes = varied_fixes(7)
  expect fixes.size == 8
  for fix in fixes {
    var trip = at_island(7, :fifth)
    expect trip.look(fix.answer) and trip.look(fix.answer)
    expect trip.anchor(fix.guess, fix.answer)
    tab = resume(trip)
    resize(tab, upright_phone)
    wait_for_frame()
    expect_whole_reveal(tab)
    tab.close()
  }
}

test "on any narrow screen, the page says that there's more to read just when there is" {
  set_time_limit(3m)
  tab = resume(at_island(7, :fifth))
  guess(tab, spot_at(80))
  tab.type(css(".passage input"), "1000")
  for (width, height) in [
    (390, 780), (390, 720), (390, 664), (360, 600), (320, 480), (568, 320), (768, 1024),
    (390, 1100),
  ] {
    screen = Screen { width, height }
    resize(tab, screen)
    tab.scroll_by(css(buttons), 0.0, -2000.0)
    wait_for_frame()
    expect_readable_in_one_press(tab, screen, by_mouse: true)
    expect_above_buttons(tab, reveal_words)
  }
}

test "a short wide screen has its buttons after the words, so it needs no sign" {
  tab = follow_link(4242)
  tab.resize(1000, 400)
  guess(tab, spot_at(0))
  wait_for_frame()
  expect tab.bounding_box(css(".likeness")).y < tab.bounding_box("Next island").y
  expect not tab.is_visible("More to read")
}

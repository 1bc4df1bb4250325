// The steam that a second look raises on a cooled island.
import test_tabs { BrowserTab, css, open_blank_tab, wait }
import ./rules/fixtures { at_island }
import ./rules/itinerary { Leg, island_name, puzzle_for }
import ./rules/shapes { spot_at }
import ./rules/waters { along }
import ./testing/page_text { caption, heading }
import ./testing/steps { anchor_at, follow_link, look_again, place_boat, reload, resume, visit }
import ./testing/view_pixels {
  is_cool, plume_angle, shows_land, shows_view_from, steams_at, steams_from_summit_1,
}

with test_tabs

fn look_twice(tab: BrowserTab, leg: Leg) {
  tab.click("Take a look")
  wait(1s * leg.glimpse_seconds + 1s)
  tab.click(look_again)
  wait(1s)
}

const third_spot = spot_at(95, range: 2700)

test "a cooled island steams for the second look alone, which shows the same skyline for as long" {
  set_time_limit(3m)
  puzzle = puzzle_for(42, :third)
  expect puzzle.answer == third_spot
  tab = resume(at_island(42, :third))
  tab.set_reduced_motion(each(false, true))
  reload(tab)
  wait(1s)
  expect is_cool(tab, 42, :third)

  for (button, words) in [
    ("Take a look", "What the sailor saw"),
    (look_again, "Steam marks summit 1"),
  ] {
    tab.click(button)
    expect caption(tab) == [words, "The fog closes in 8 s"]
    wait(7500ms)
    expect caption(tab) == [words, "The fog closes in 1 s"]
    expect shows_view_from(tab, puzzle.island.terrain, third_spot)
    expect steams_at(tab, 42, :third, 2.0) == (button == look_again)
    expect is_cool(tab, 42, :third) == (button != look_again)
    wait(1500ms)
    expect caption(tab) == ["Fog hides the island"] and is_cool(tab, 42, :third)
  }

  reload(tab)
  wait(1s)
  expect caption(tab) == ["Fog hides the island"] and is_cool(tab, 42, :third)
}

test "an island that has stirred steams in its reveal, wherever the boat is, and after a reload" {
  set_time_limit(3m)
  tab = resume(at_island(42, :third))
  look_twice(tab, :third)
  anchor_at(tab, third_spot)
  wait(1s)
  expect heading(tab) == "Spot on! 0 m off, for 85 points with −15 for looking again"
  expect caption(tab) == ["From the east (95°), 2.7 km out", "Left to right: 3, 1, 2 (4 is hidden)"]
  expect steams_at(tab, 42, :third, 2.0)

  place_boat(tab, spot_at(270))
  wait(1s)
  expect steams_from_summit_1(tab, 42, :third, spot_at(270))
  reload(tab)
  wait(1s)
  expect steams_at(tab, 42, :third, 2.0)
}

test "the plume keeps to summit 1 while the boat sails" {
  set_time_limit(3m)
  tab = resume(at_island(42, :third))
  look_twice(tab, :third)
  anchor_at(tab, spot_at(200))
  wait(1s)
  expect steams_from_summit_1(tab, 42, :third, spot_at(200))

  tab.set_frame_rate(30)
  wait(2s)
  progress = tab.value(css(".passage input")).to_int() else panic("a slider has a number")
  expect 100 < progress < 900
  expect steams_from_summit_1(tab, 42, :third, along(spot_at(200), third_spot, progress))
}

test "after one look, the reveal is cool, before and after a reload" {
  set_time_limit(3m)
  tab = resume(at_island(42, :third))
  tab.click("Take a look")
  anchor_at(tab, third_spot)
  wait(1s)
  expect heading(tab) == "Spot on! 0 m off, for 100 points" and is_cool(tab, 42, :third)
  reload(tab)
  wait(1s)
  expect shows_land(tab) and is_cool(tab, 42, :third)
}

test "the next island starts cool, and stirs after a reload, from a peak that isn't the tallest" {
  set_time_limit(3m)
  tab = resume(at_island(42, :third))
  look_twice(tab, :third)
  anchor_at(tab, third_spot)
  wait(1s)
  tab.click("Next island")
  tab.click("Take a look")
  wait(1s)
  expect caption(tab)[0] == "What the sailor saw" and is_cool(tab, 42, :fourth)

  reload(tab)
  wait(1s)
  tab.click(look_again)
  expect caption(tab) == ["Steam marks summit 1", "The fog closes in 7 s"]
  wait(6500ms)
  expect steams_at(tab, 42, :fourth, 3.0)
  wait(1500ms)
  expect caption(tab) == ["Fog hides the island"]
}

test "from the logbook, just the cooled islands that had two looks steam" {
  set_time_limit(4m)
  tab = follow_link(42)
  for leg in Leg.all {
    if leg is :third | :fifth { look_twice(tab, leg) } else { tab.click("Take a look") }
    anchor_at(tab, puzzle_for(42, leg).answer)
    wait(1s)
    if leg != :fifth { tab.click("Next island") }
  }

  for leg in [Leg.third, Leg.fourth, Leg.fifth] {
    tab.click("Open the logbook")
    expect tab.texts(css(".logbook h2")) == ["Master surveyor, with 470 of 500 points"]
    tab.click("Revisit {island_name(42, leg)}")
    wait(1s)
    expect steams_from_summit_1(tab, 42, leg, puzzle_for(42, leg).answer) == (leg != :fourth)
    expect is_cool(tab, 42, leg) == (leg == :fourth)
  }
}

test "an island that never cooled steams on both looks, with the usual caption" {
  set_time_limit(3m)
  leg = each(Leg.first, Leg.second)
  tab = resume(at_island(38, leg))
  for button in ["Take a look", look_again] {
    tab.click(button)
    wait(1s)
    expect caption(tab)[0] == "What the sailor saw"
    expect steams_from_summit_1(tab, 38, leg, puzzle_for(38, leg).answer)
    wait(10s)
  }
}

test "where the sketch hides summit 1, no steam marks the peak in front, and the reveal is cool" {
  set_time_limit(3m)
  tab = resume(at_island(16, :third))
  look_twice(tab, :third)
  expect caption(tab)[0] == "What the sailor saw" and shows_land(tab) and is_cool(tab, 16, :third)
  anchor_at(tab, spot_at(350, range: 3300))
  wait(1s)
  expect heading(tab) == "Spot on! 0 m off, for 85 points with −15 for looking again"
  expect caption(tab)[1] == "Left to right: 2, 3, 4 (1 is hidden)" and is_cool(tab, 16, :third)

  place_boat(tab, spot_at(170))
  wait(1s)
  expect plume_angle(tab, puzzle_for(16, :third).island.summits[0], spot_at(170)) is none
}

// On both islands, summit 1's own hill covers its very top.
test "an island stirs where the reveal lists summit 1 as seen, and steams after a reload" {
  set_time_limit(3m)
  (number, leg, spot) = each(
    (u32(20270216), Leg.fifth, spot_at(145, range: 2700)),
    (u32(820), Leg.fourth, spot_at(260)),
  )
  tab = resume(at_island(number, leg))
  tab.click("Take a look")
  wait(1s)
  expect caption(tab)[0] == "What the sailor saw" and shows_land(tab) and is_cool(tab, number, leg)
  wait(1s * leg.glimpse_seconds)
  tab.click(look_again)
  wait(1s)
  expect caption(tab)[0] == "Steam marks summit 1" and steams_from_summit_1(tab, number, leg, spot)

  anchor_at(tab, spot)
  wait(1s)
  expect heading(tab) == "Spot on! 0 m off, for 85 points with −15 for looking again"
  expect caption(tab)[1].cut('(').0.contains("1") and steams_from_summit_1(tab, number, leg, spot)
  reload(tab)
  wait(1s)
  expect steams_from_summit_1(tab, number, leg, spot)
}

test "the words before the first look don't tell whether the sketch hides summit 1" {
  words =
    [u32(42), u32(16)].map(number => resume(at_island(number, :third)).texts(css(".orders p")))
  expect words[0] == words[1] and words[0][0].ends_with("will steam unless its top is hidden.")
}

// The saved spot isn't the puzzle's, which hides summit 1.
test "an older page's save steams by the looks and the spot that it records" {
  set_time_limit(3m)
  looks = each(1, 2)
  spot = `{"bearing":1700,"range":3000}`
  fix = `{"guess":` + spot + `,"answer":` + spot + `,"looks":` + "{looks}}"
  log = [fix, fix, fix].join(",")
  tab = open_blank_tab()
  tab.store(
    :tab,
    "voyage",
    `{"trip":{"number":16,"log":[` + log + `],"looks":` + "{looks}" + `,"is_revealed":true}}`,
  )
  visit(tab, "/?voyage=16")
  wait(1s)
  expect shows_land(tab) and steams_from_summit_1(tab, 16, :third, spot_at(170)) == (looks == 2)
}

import test_tabs { css, role, wait }
import ./rules/shapes { spot_at }
import ./testing/page_text { caption, fit, heading, listed_notes, tally }
import ./testing/steps { follow_link, look_at_38, make_notes, open_game, place_boat, press_keys }

with test_tabs

const fits = "Your boat fits your notes."
const no_water = "Your notes leave little or no water. One may be false."
const refusal = "Four notes at most. Remove one first."

test "notes begin with the first look, and a boat is told the first that it breaks" {
  set_time_limit(2m)
  tab = follow_link(38)
  press_keys(tab, "2 l 1 3 l")
  expect tab.count(css(".notebook")) == 0
  tab.click("Take a look")
  place_boat(tab, spot_at(215))
  expect listed_notes(tab) == [] and fit(tab) == ""

  make_notes(tab, ["2 left of 1", "3 left of 2"])
  expect listed_notes(tab) == ["2 left of 1", "3 left of 2"] and fit(tab) == fits
  place_boat(tab, spot_at(100))
  expect fit(tab) == "From your boat, 3 left of 2 is false."
  place_boat(tab, spot_at(300))
  expect fit(tab) == "From your boat, 2 left of 1 is false."
}

test "a replaced note goes last, and a reload or another voyage keeps them all" {
  set_time_limit(2m)
  tab = look_at_38()
  make_notes(tab, ["2 left of 1", "3 left of 2", "2 in front of 1"])
  expect listed_notes(tab) == ["3 left of 2", "2 in front of 1"] and fit(tab) == ""
  tab.reload()
  expect listed_notes(tab) == ["3 left of 2", "2 in front of 1"]

  tab.visit("/?voyage=42")
  tab.click("Sail voyage 42")
  tab.click("Take a look")
  expect listed_notes(tab) == []
  make_notes(tab, ["1 left of 3"])
  tab.back()
  expect listed_notes(tab) == ["3 left of 2", "2 in front of 1"]
}

test "notes that leave no water say so, boat or no boat, until one is removed" {
  set_time_limit(2m)
  tab = look_at_38()
  make_notes(tab, ["1 left of 2", "2 left of 3", "3 left of 1"])
  expect fit(tab) == no_water
  place_boat(tab, spot_at(215))
  expect fit(tab) == no_water
  tab.click("Remove 1 left of 2")
  expect fit(tab) == "From your boat, 2 left of 3 is false."
}

test "the practice island takes four notes by keys alone, and doesn't keep them" {
  set_time_limit(2m)
  tab = open_game("/", is_still: true)
  press_keys(tab, "3 l 2 2 l 1 1 l 4 3 l 4")
  four: List<Text> = ["3 left of 2", "2 left of 1", "1 left of 4", "3 left of 4"]
  expect caption(tab)[0] == "From the south (180°), 3.0 km out"
  expect listed_notes(tab) == four and fit(tab) == fits and not tab.is_visible(refusal)

  press_keys(tab, "3 l 1")
  expect listed_notes(tab) == four and fit(tab) == fits and tab.is_visible(refusal)
  press_keys(tab, "1 l 2")
  expect listed_notes(tab) == ["3 left of 2", "1 left of 4", "3 left of 4", "1 left of 2"]
  expect not tab.is_visible(refusal) and tab.stored_keys(:tab) == []
  tab.reload()
  expect listed_notes(tab) == []
}

test "setting sail clears the practice notes, and one that was half made" {
  set_time_limit(2m)
  tab = open_game("/?voyage=38")
  press_keys(tab, "3 l 2 2 l")
  tab.click("Sail voyage 38")
  tab.click("Take a look")
  press_keys(tab, "1")
  expect listed_notes(tab) == []
  press_keys(tab, "f 3")
  expect listed_notes(tab) == ["1 in front of 3"]
  tab.click("Leave the voyage")
  tab.click("Leave")
  expect listed_notes(tab) == []
}

test "a note needs two different summits of this island, and a half-made one can be changed" {
  set_time_limit(2m)
  tab = look_at_38()
  press_keys(tab, "l 2 l 2 4 l 1 2 l 4")
  expect listed_notes(tab) == []
  expect tab.texts(css(".pad [aria-pressed=true]")) == ["2", "left of"]
  press_keys(tab, "f 3")
  expect listed_notes(tab) == ["2 in front of 3"]
  expect tab.count(css(".pad [aria-pressed=true]")) == 0
}

test "Backspace drops a half-made note and then the last one, and holding it does no more" {
  set_time_limit(2m)
  tab = look_at_38()
  press_keys(tab, "2 l 1 3 l 2 3 f backspace 1 backspace")
  expect listed_notes(tab) == ["2 left of 1", "3 left of 2"]
  tab.key_down("backspace")
  tab.key_repeat("backspace")
  tab.key_up("backspace")
  expect listed_notes(tab) == ["2 left of 1"]
}

test "keys that are pressed in the help make no note" {
  set_time_limit(2m)
  tab = look_at_38()
  tab.click("Help")
  press_keys(tab, "2 l 1")
  tab.click("Got it")
  expect listed_notes(tab) == []
}

test "notes cost nothing, leave the boat alone and don't pause the glimpse" {
  set_time_limit(2m)
  tab = look_at_38()
  place_boat(tab, spot_at(215))
  for _ in 0..3 {
    make_notes(tab, ["2 left of 1"])
    wait(1200ms)
    press_keys(tab, "3 f 1")
  }

  expect tab.texts(role(:timer)) == ["The fog closes in 7 s"]
  tab.press_in("Remove 2 left of 1", "enter")
  wait(1s)
  tab.press("enter")
  expect listed_notes(tab) == ["3 in front of 1"]
  expect tab.is_visible("Your boat is in the southwest (215°), 3.0 km out.")
  tab.click("Drop anchor")
  expect heading(tab) == "Spot on! 0 m off, for 100 points"
  expect tally(tab) == "Island 1 of 5 · 100 points"
}

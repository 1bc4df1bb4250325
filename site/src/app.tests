import test_tabs { role }
import ./steps { start_voyage }

with test_tabs

test "the help gives the scoring and the keys, and closes again" {
  tab = start_voyage()
  tab.click("Help")
  expect tab.has_text(role(:dialog), "A guess within 150 m gets 100 points, and every 25 m beyond")
  expect tab.has_text(role(:dialog), "Sail clockwise")
  tab.click("Got it")
  expect tab.count(role(:dialog)) == 0
}

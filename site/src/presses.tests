// A held or a doubled Enter. A page test can't date a press, so early ones are tried in test/.
import test_tabs { BrowserTab, wait }
import ./rules/fixtures { at_island }
import ./rules/shapes { spot_at }
import ./testing/page_text { heading }
import ./testing/steps { look_again, open_game, place_boat, resume, start_voyage }
import ./testing/view_pixels { shows_land }

with test_tabs

test "holding Enter on the second look doesn't drop the anchor" {
  set_time_limit(2m)
  tab = start_voyage()
  tab.click("Take a look")
  place_boat(tab, spot_at(90))
  wait(11s)
  tab.focus(look_again)
  tab.key_down("enter")
  wait(600ms)
  tab.key_repeat("enter")
  tab.key_up("enter")
  expect heading(tab) == "Where was this sketched?" and shows_land(tab)
}

test "after a second look, a fresh Enter still drops the anchor" {
  set_time_limit(2m)
  tab = start_voyage()
  tab.click("Take a look")
  place_boat(tab, spot_at(90))
  wait(11s)
  tab.press_in(look_again, "enter")
  wait(600ms)
  tab.press("enter")
  expect tab.is_visible("Next island")
}

type Slip = held | doubled

// Presses Enter on a button too long or twice, which has to leave the voyage as the first press
// did.
fn press_clumsily(tab: BrowserTab, button: Str, slip: Slip) {
  tab.focus(button)
  tab.key_down("enter")
  meant = tab.stored(:tab, "voyage")
  match slip {
    :held => {
      wait(1s)
      tab.key_repeat("enter")
      tab.key_up("enter")
    }
    :doubled => {
      tab.key_up("enter")
      wait(300ms)
      tab.press("enter")
    }
  }

  wait(1s)
  expect tab.stored(:tab, "voyage") == meant
}

test "on any button that moves a voyage on, a held or doubled Enter does no more than one press" {
  set_time_limit(3m)
  slip = each(Slip.all)
  press_clumsily(open_game("/"), "Sail today's voyage", slip)

  tab = resume(at_island(7, :fourth))
  for button in [
    "Take a look", "Drop anchor", "Next island", "Take a look", look_again, "Drop anchor",
    "Open the logbook", "New voyage", "Leave the voyage",
  ] {
    if button == look_again { wait(6s) }
    if button == look_again or button == "Drop anchor" { place_boat(tab, spot_at(90)) }
    press_clumsily(tab, button, slip)
  }
}

test "an Enter just after a look drops the anchor, if the player has steered in between" {
  set_time_limit(2m)
  tab = start_voyage()
  tab.press_in("Take a look", "enter")
  if each(true, false) { tab.press("left") } else { place_boat(tab, spot_at(90)) }
  tab.press("enter")
  expect tab.is_visible("Next island")
}

#!/usr/bin/env -S python3 -B
"""No press that began before a button was on the screen takes a look, drops anchor or leaves a reveal.

A slow page hears of a press late. So here each press is sent late, and dated just before the first
frame that had its button. That doesn't depend on how quick this machine is.
"""
import time
from chromium import Tab, button, open_browser

WAYS = ["tap", "click", "Enter", " "]
LOOK_AGAIN = "Look again (−15 points)"


def state(tab):
    return tab.run("sessionStorage.getItem('voyage')"), tab.text(".tally"), tab.text(".orders > h2")


def bring_on(tab, label, by):
    """Presses one button to show another. Returns a moment at which that can't yet have been seen."""
    tab.run(f"""window.firstFrame = 0; (function watch() {{
      if ({button(label)}) firstFrame = Date.now(); else requestAnimationFrame(watch) }})()""")
    before = state(tab), tab.text("dialog[open]")
    tab.press(by)
    assert (state(tab), tab.text("dialog[open]")) != before, f"a timely press on {by!r} did nothing"

    # Stet's own wait for the rest of a double press has to be over.
    time.sleep(0.6)
    return tab.wait_until("firstFrame") / 1000 - 0.005


def expect_ignored(tab, label, way, down, up):
    before = state(tab)
    if label == "the chart":
        tab.run("document.querySelector('#chart').focus()")
    else:
        point = tab.middle_of(label)
        tab.run(f"{button(label)}.focus()")
    if way == "tap":
        tab.tap(point, down, up)
    elif way == "click":
        tab.click(point, down, up)
    else:
        tab.key(way, down, up)
    tab.wait_for_frames(3)
    assert state(tab) == before, f"an early {way!r} on {label!r} counted"


def expect_all_ignored(tab, label, unseen):
    # Each press is held until after the button has shown, so it's the beginning that has to count.
    for way in WAYS:
        expect_ignored(tab, label, way, unseen, unseen + 0.3)


with open_browser() as browser:
    tab = Tab(browser, 7, island=4, size=(844, 390), has_touch=True)
    unseen = bring_on(tab, "Drop anchor", by="Take a look")
    tab.key("ArrowLeft")
    expect_all_ignored(tab, "Drop anchor", unseen)
    expect_ignored(tab, "the chart", "Enter", unseen, unseen)

    # A button isn't on the screen while a dialog covers it.
    tab.press("Help")
    tab.wait_until("!document.querySelector('[role=timer]')")
    expect_all_ignored(tab, LOOK_AGAIN, bring_on(tab, LOOK_AGAIN, by="Got it"))

    expect_all_ignored(tab, "Next island", bring_on(tab, "Next island", by="Drop anchor"))
    expect_all_ignored(tab, "Take a look", bring_on(tab, "Take a look", by="Next island"))
    bring_on(tab, "Drop anchor", by="Take a look")
    tab.key("ArrowLeft")
    bring_on(tab, "Open the logbook", by="Drop anchor")

    unseen = bring_on(tab, "New voyage", by="Open the logbook")
    expect_all_ignored(tab, "New voyage", unseen)
    expect_all_ignored(tab, tab.run("document.querySelector('.logbook .link').ariaLabel"), unseen)
    bring_on(tab, "Leave the voyage", by="Close")
    expect_all_ignored(tab, "Leave", bring_on(tab, "Leave", by="Leave the voyage"))
    bring_on(tab, "Random voyage", by="Leave")

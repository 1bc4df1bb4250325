#!/usr/bin/env -S python3 -B
"""On a slow phone, a double tap on "Next island" leaves the next island in the fog."""
import time
from chromium import Tab, open_browser

with open_browser() as browser:
    # The last is for a machine so quick that, slowed four times, it still keeps up.
    for size, slowing in [((844, 390), 4), ((412, 915), 4), ((820, 1180), 4), ((844, 390), 8)]:
        tab = Tab(browser, 42, island=2, size=size, has_touch=True)
        tab.press("Take a look")
        tab.key("ArrowLeft")
        tab.press("Drop anchor")
        tab.call("Emulation.setCPUThrottlingRate", rate=slowing)
        time.sleep(1)
        point = tab.middle_of("Next island")
        tab.tap(point)
        time.sleep(0.2)
        tab.tap(point)
        tab.wait_until("document.querySelector('.tally').textContent.startsWith('Island 3')")
        tab.wait_for_frames(10)
        assert tab.text(".orders h2") == "Gannet Isle lies in the fog", (size, tab.text(".orders h2"))

        tab.visit("?voyage=42")
        point = tab.middle_of("Take a look")
        assert tab.text(".orders h2") == "Gannet Isle lies in the fog", (size, tab.text(".orders h2"))
        tab.tap(point)
        timer = tab.wait_until("document.querySelector('[role=timer]')?.textContent")
        assert timer == "The fog closes in 8 s", timer
        assert tab.text("figcaption span") == "What the sailor saw"
        tab.close()

#!/usr/bin/env -S python3 -B
"""After the browser resets its graphics, the chart and the view come back by themselves.

At each stage, every canvas on the page has to end up as it was. The sky is kept still for that.
"""
from chromium import Tab, open_browser

ACCELERATED = [
    "--use-angle=swiftshader", "--enable-unsafe-swiftshader", "--ignore-gpu-blocklist",
    "--enable-gpu-rasterization", "--disable-gpu-process-crash-limit",
]

ALL = {"sky", "land", "overlay", "rings", "marks"}

# The GPU doesn't always round a color the same way twice. This is out of 255.
ROUNDING = 2

# Reading a canvas itself could stop it from being accelerated, so this reads a copy.
PIXELS = """Object.fromEntries([...document.querySelectorAll('canvas')].map(canvas => {
  const pen = new OffscreenCanvas(48, 48).getContext('2d', {willReadFrequently: true})
  pen.drawImage(canvas, 0, 0, 48, 48)
  return [canvas.id, [...pen.getImageData(0, 0, 48, 48).data]]
}))"""


def reset_graphics(tab):
    tab.run("window.restored = 0; addEventListener('contextrestored', () => restored++, true)")
    tab.browser.call("Browser.crashGpuProcess")
    tab.wait_until("restored && [...document.querySelectorAll('canvas')].every(it => !it.getContext('2d').isContextLost())")
    tab.wait_for_frames()


def expect_to_come_back(tab, stage, painted):
    tab.wait_for_frames()
    before = tab.run(PIXELS)
    assert {name for name, pixels in before.items() if any(pixels)} == painted, stage
    reset_graphics(tab)
    after = tab.run(PIXELS)
    changed = [name for name in before if any(abs(a - b) > ROUNDING for a, b in zip(before[name], after[name]))]
    assert not changed, f"{stage}, these canvases didn't come back: {changed}"


with open_browser(*ACCELERATED) as browser:
    tab = Tab(browser, 42, is_still=True)
    tab.middle_of("Sail voyage 42")
    expect_to_come_back(tab, "in practice", ALL)

    tab.press("Sail voyage 42")
    expect_to_come_back(tab, "before the first look", {"sky", "rings"})
    assert tab.text("figcaption") == "Fog hides the island"

    tab.press("Take a look")
    tab.wait_until("document.querySelector('#land').style.opacity == 1")
    expect_to_come_back(tab, "in a glimpse", ALL - {"overlay"})

    for key in ["2", "l", "1", "ArrowLeft"]:
        tab.key(key)
    tab.wait_until("!document.querySelector('[role=timer]')")
    expect_to_come_back(tab, "with a note and a boat", {"sky", "rings", "marks"})

    tab.press("Drop anchor")
    tab.wait_until("document.querySelector('.passage input').value == 1000")
    expect_to_come_back(tab, "in the reveal", ALL)
    assert tab.text(".tally") == "Island 1 of 5 · 85 points" and tab.text(".verdicts") == "2 left of 1: true"

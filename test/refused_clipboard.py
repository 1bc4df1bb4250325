#!/usr/bin/env -S python3 -B
"""If the browser refuses the clipboard, "Challenge a friend" says so, and the logbook stays open."""
from chromium import Tab, open_browser

with open_browser() as browser:
    tab = Tab(browser, 38, island=5)
    tab.press("Take a look")
    tab.key("ArrowLeft")
    tab.press("Drop anchor")
    tab.press("Open the logbook")

    # This denies every permission but those that it lists.
    browser.call("Browser.grantPermissions", permissions=[])
    tab.press("Challenge a friend")
    tab.wait_until("/copied/i.test(document.body.innerText)")
    assert "That couldn't be copied. Send your friend this page's address." in tab.text("body"), tab.text("body")
    assert tab.text("dialog[open] hgroup p") == "The logbook of voyage 38"

"""Plays the built site in Chromium, for what page tests can't do, such as late input or a graphics reset."""
import contextlib
import fcntl
import functools
import http.server
import json
import os
import shutil
import signal
import subprocess
import tempfile
import threading
import time

# Finds a button by its label, and only in the dialog if one is open.
FIND = """label => [...(document.querySelector('dialog[open]') ?? document).querySelectorAll('button')]
  .find(it => (it.ariaLabel ?? it.textContent).trim() == label)"""


class Files(http.server.SimpleHTTPRequestHandler):
    def log_message(self, *_):
        pass


@contextlib.contextmanager
def open_browser(*flags):
    # A script that hangs stops by itself, and Chromium quits when its pipe closes.
    signal.alarm(600)
    files = functools.partial(Files, directory=os.environ["SITE"])
    server = http.server.ThreadingHTTPServer(("127.0.0.1", 0), files)
    threading.Thread(target=server.serve_forever, daemon=True).start()
    program = os.environ.get("CHROME_PATH") or shutil.which("chromium") or "google-chrome"
    (its_input, orders), (replies, its_output) = os.pipe(), os.pipe()

    def connect():
        for number, end in enumerate([fcntl.fcntl(it, fcntl.F_DUPFD, 10) for it in (its_input, its_output)]):
            os.dup2(end, 3 + number)

    with tempfile.TemporaryDirectory(ignore_cleanup_errors=True) as profile:
        process = subprocess.Popen(
            [program, "--headless", "--no-sandbox", "--remote-debugging-pipe",
             f"--user-data-dir={profile}", *flags],
            preexec_fn=connect, close_fds=False, stderr=subprocess.DEVNULL,
        )
        os.close(its_input)
        os.close(its_output)
        try:
            yield Browser(orders, replies, f"http://127.0.0.1:{server.server_port}")
        finally:
            process.terminate()
            process.wait()


class Browser:
    def __init__(self, orders, replies, address):
        self.orders, self.replies, self.address = orders, replies, address
        self.last_id, self.unread = 0, b""

    def send(self, method, session=None, **params):
        self.last_id += 1
        message = {"id": self.last_id, "method": method, "params": params}
        if session:
            message["sessionId"] = session
        os.write(self.orders, json.dumps(message).encode() + b"\0")

    def call(self, method, session=None, **params):
        self.send(method, session, **params)
        while True:
            while b"\0" not in self.unread:
                more = os.read(self.replies, 1 << 20)
                assert more, "Chromium has quit"
                self.unread += more
            text, self.unread = self.unread.split(b"\0", 1)
            reply = json.loads(text)
            if reply.get("id") == self.last_id:
                assert "error" not in reply, (method, reply)
                return reply["result"]


class Tab:
    """Opens a voyage at an island that hasn't been looked at, or at the first screen."""

    def __init__(self, browser, voyage, island=None, size=(1280, 720), has_touch=False, is_still=False):
        self.browser = browser
        self.target = browser.call("Target.createTarget", url="about:blank")["targetId"]
        self.session = browser.call("Target.attachToTarget", targetId=self.target, flatten=True)["sessionId"]
        self.call("Emulation.setDeviceMetricsOverride",
                  width=size[0], height=size[1], deviceScaleFactor=1, mobile=has_touch)
        self.call("Emulation.setTouchEmulationEnabled", enabled=has_touch)
        if is_still:
            self.call("Emulation.setEmulatedMedia", features=[{"name": "prefers-reduced-motion", "value": "reduce"}])
        self.visit("icon.svg")
        if island:
            spot = {"bearing": 0, "range": 3000}
            log = [{"guess": spot, "answer": spot, "looks": 1}] * (island - 1)
            save = json.dumps({"trip": {"number": voyage, "log": log, "looks": 0, "is_revealed": False}})
            self.run(f"sessionStorage.setItem('voyage', {json.dumps(save)})")
        self.visit(f"?voyage={voyage}")

    def call(self, method, **params):
        return self.browser.call(method, self.session, **params)

    def send(self, method, **params):
        self.browser.send(method, self.session, **params)

    def close(self):
        self.browser.call("Target.closeTarget", targetId=self.target)

    def visit(self, path):
        self.run("window.isLeft = true")
        self.call("Page.navigate", url=f"{self.browser.address}/{path}")
        self.wait_until("!window.isLeft && document.readyState == 'complete'")

    def run(self, script):
        reply = self.call("Runtime.evaluate", expression=script, awaitPromise=True, returnByValue=True)
        assert "exceptionDetails" not in reply, (script, reply)
        return reply["result"].get("value")

    def wait_until(self, script):
        deadline = time.time() + 60
        while not (value := self.run(script)):
            assert time.time() < deadline, f"this never came true: {script}"
            time.sleep(0.05)
        return value

    def wait_for_frames(self, count=5):
        for _ in range(count):
            self.run("new Promise(requestAnimationFrame)")

    def text(self, selector):
        return self.run(f"document.querySelector({json.dumps(selector)})?.textContent")

    def middle_of(self, label):
        """Waits for a button to be on the screen."""
        self.wait_until(f"!!{button(label)}")
        self.run(f"{button(label)}.scrollIntoView({{block: 'nearest'}})")
        self.wait_for_frames()
        box = self.run(f"{button(label)}.getBoundingClientRect().toJSON()")
        return box["x"] + box["width"] / 2, box["y"] + box["height"] / 2

    # These three don't wait for the page. `down` and `up` are when the press was made, by time.time.
    def tap(self, point, down=None, up=None):
        touches = [{"x": point[0], "y": point[1]}]
        for kind, points, at in [("touchStart", touches, down), ("touchEnd", [], up or down)]:
            self.send("Input.dispatchTouchEvent", type=kind, touchPoints=points, timestamp=at or time.time())

    def click(self, point, down=None, up=None):
        for kind, at in [("mousePressed", down), ("mouseReleased", up or down)]:
            self.send("Input.dispatchMouseEvent", type=kind, x=point[0], y=point[1], button="left",
                      clickCount=1, timestamp=at or time.time())

    def key(self, key, down=None, up=None):
        text = {"Enter": "\r"}.get(key, key if len(key) == 1 else "")
        code = {"Enter": 13, " ": 32}.get(key, 0)
        for kind, at in [("keyDown", down), ("keyUp", up or down)]:
            self.send("Input.dispatchKeyEvent", type=kind, key=key, text=text,
                      windowsVirtualKeyCode=code, timestamp=at or time.time())

    def press(self, label):
        """Clicks a button as a player would who has seen it, and isn't double-clicking."""
        self.middle_of(label)
        time.sleep(0.6)
        self.click(self.middle_of(label))
        self.wait_for_frames()


def button(label):
    return f"({FIND})({json.dumps(label)})"

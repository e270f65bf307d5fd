"""Serves the built page and opens Chromium, for the scripts beside this file."""
import contextlib
import functools
import http.server
import json
import os
import shutil
import signal
import subprocess
import sys
import tempfile
import threading
import time

CHROMIUM = (os.environ.get("CHROME_PATH") or os.environ.get("CHROME") or shutil.which("chromium")
            or shutil.which("chromium-browser") or "google-chrome")

# A cluster to store. Its crystal lies level, with its center in the middle of the sheet.
ONE_QUARTZ = {"crystals": [{"habit": {"mineral": "quartz", "thickness": 30}, "length": 600,
                            "root": {"x": -300, "y": 0, "z": 0}, "bearing": 0}]}


def first(selector):
    """A script for an element."""
    return f"document.querySelector({selector!r})"


def named(name):
    """A script for the control that has this name."""
    return ("[...document.querySelectorAll('button, input, label')]"
            f".find(each => (each.ariaLabel ?? each.innerText.trim()) == {name!r})")


class QuietHandler(http.server.SimpleHTTPRequestHandler):
    def log_message(self, *_):
        pass


class Tab:
    """A tab in Chromium, which takes DevTools commands on descriptor 3 and answers on 4."""

    def __init__(self, profile):
        flags = ["--headless", "--remote-debugging-pipe", "--disable-background-networking",
                 "--window-size=1280,900", f"--user-data-dir={profile}"]
        if os.geteuid() == 0:
            flags.append("--no-sandbox")  # Chromium has none for root.
        self.process = subprocess.Popen(
            ["sh", "-c", 'exec "$@" 3<&0 4>&1 </dev/null >/dev/null 2>&1', "sh", CHROMIUM, *flags],
            stdin=subprocess.PIPE, stdout=subprocess.PIPE)
        self.last_id, self.session = 0, {}
        target = self.call("Target.createTarget", url="about:blank")
        self.session = self.call("Target.attachToTarget", flatten=True, **target)

    def close(self):
        self.process.communicate()  # Chromium quits once its pipe is closed.

    def post(self, method, **params):
        """Sends a command without waiting for the page to get round to it."""
        self.last_id += 1
        command = {"id": self.last_id, "method": method, "params": params, **self.session}
        self.process.stdin.write(json.dumps(command).encode() + b"\0")
        self.process.stdin.flush()

    def call(self, method, **params):
        self.post(method, **params)
        while (reply := self.receive()).get("id") != self.last_id:
            pass
        assert "error" not in reply, reply
        return reply["result"]

    def receive(self):
        message = bytearray()
        while (byte := self.process.stdout.read(1)) != b"\0":
            assert byte, "Chromium has stopped, or wasn't found. CHROME_PATH can say where it is."
            message += byte
        return json.loads(message)

    def run(self, script):
        answer = self.call("Runtime.evaluate", expression=script, returnByValue=True)
        assert "exceptionDetails" not in answer, answer
        return answer["result"].get("value")

    def wait_for(self, script):
        deadline = time.monotonic() + 20
        while not (value := self.run(script)):
            assert time.monotonic() < deadline, f"It never came true: {script}"
            time.sleep(0.05)
        return value

    def resize(self, width, height, pixel_ratio=1):
        self.call("Emulation.setDeviceMetricsOverride", width=width, height=height,
                  deviceScaleFactor=pixel_ratio, mobile=False)

    def visit(self, address, **stored):
        """Opens the page at 1280 by 900, in a browser that has kept only what's given."""
        self.resize(1280, 900)
        self.call("Page.navigate", url=f"{address}/icon.svg")
        self.run("localStorage.clear();"
                 f"for (const [key, value] of Object.entries({json.dumps(stored)}))"
                 "localStorage[key] = JSON.stringify(value)")
        self.call("Page.navigate", url=address)
        self.wait_for("!!document.querySelector('.paper')")
        self.call("Page.captureScreenshot")  # Until it's painted, the page takes no input.

    def box(self, selector):
        return self.run(f"{first(selector)}.getBoundingClientRect().toJSON()")

    def place_on(self, element, across=0.75):
        box = self.run(f"{element}.getBoundingClientRect().toJSON()")
        return box["x"] + box["width"] * across, box["y"] + box["height"] / 2

    def click(self, *names):
        for name in names:
            self.wait_for(f"!!{named(name)}")
            Pointer(self, "mouse").drag([self.place_on(named(name))])

    def settle(self):
        """Waits until the page has dealt with all the input so far, and has drawn a frame."""
        self.call("Runtime.evaluate", awaitPromise=True,
                  expression="new Promise(done => requestAnimationFrame(() => setTimeout(done)))")

    def read(self, script):
        self.settle()
        return self.run(script)

    def texts(self, selector):
        return self.read(f"[...document.querySelectorAll({selector!r})]"
                         ".map(each => each.innerText.trim())")

    def stored(self, key):
        return json.loads(self.run(f"localStorage.{key} ?? 'null'"))


class Pointer:
    """A mouse, a stylus or a finger. Like a real one, it can go on while the page is busy."""

    BUTTON_BITS = {"left": 1, "right": 2, "middle": 4}

    def __init__(self, tab, kind, button="left", waits=True):
        self.kind = "pen" if kind == "stylus" else kind  # That's the browser's name for one.
        self.button, self.send = button, tab.call if waits else tab.post

    def down(self, place):
        self.act("touchStart", "mousePressed", place)

    def move(self, place):
        self.act("touchMove", "mouseMoved", place)

    def up(self):
        self.act("touchEnd", "mouseReleased", self.place)

    def hover(self, place):
        """Moves with no button held, whether or not the page has heard a release."""
        self.send("Input.dispatchMouseEvent", type="mouseMoved", x=place[0], y=place[1],
                  pointerType=self.kind)

    def cancel(self):
        self.send("Input.dispatchTouchEvent", type="touchCancel", touchPoints=[])

    def drag(self, places, pause=0):
        self.down(places[0])
        for place in places[1:]:
            time.sleep(pause)
            self.move(place)
        self.up()

    def act(self, touch_type, mouse_type, place):
        x, y = self.place = place
        is_down = touch_type != "touchEnd"
        if self.kind == "finger":
            self.send("Input.dispatchTouchEvent", type=touch_type,
                      touchPoints=[{"x": x, "y": y}] if is_down else [])
        else:
            self.send("Input.dispatchMouseEvent", type=mouse_type, x=x, y=y, button=self.button,
                      buttons=self.BUTTON_BITS[self.button] if is_down else 0, clickCount=1,
                      pointerType=self.kind)


@contextlib.contextmanager
def session():
    """Gives a tab and the page's address, for up to five minutes."""
    signal.signal(signal.SIGALRM, lambda *_: sys.exit("The script took over five minutes."))
    signal.alarm(300)
    handler = functools.partial(QuietHandler, directory=os.environ["SITE"])
    with (http.server.ThreadingHTTPServer(("127.0.0.1", 0), handler) as server,
          tempfile.TemporaryDirectory(ignore_cleanup_errors=True) as profile,
          contextlib.closing(Tab(profile)) as tab):
        threading.Thread(target=server.serve_forever, daemon=True).start()
        yield tab, "http://%s:%d" % server.server_address

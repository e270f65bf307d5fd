#!/usr/bin/env python3
"""Drags the built page with the right and middle buttons, which a page test has no step for."""
import contextlib
import functools
import http.server
import json
import os
import shutil
import signal
import subprocess
import sys
import tempfile
import threading
import time
import unittest

CHROMIUM = (os.environ.get("CHROME_PATH") or os.environ.get("CHROME") or shutil.which("chromium")
            or shutil.which("chromium-browser") or "google-chrome")
HELD = {"left": 1, "right": 2, "middle": 4}
TOOLS = ["Draw", "Turn", "Move"]

# One crystal, whose center is in the middle of the sheet, where each drag starts.
CLUSTER = json.dumps({"crystals": [{
    "habit": {"mineral": "quartz", "thickness": 30},
    "length": 300, "root": {"x": -150, "y": 0, "z": 0}, "bearing": 0,
}]})


class QuietHandler(http.server.SimpleHTTPRequestHandler):
    def log_message(self, *_):
        pass


class Tab:
    """A tab in Chromium, which takes DevTools commands on descriptor 3 and answers on 4."""

    def __init__(self, profile):
        flags = ["--headless", "--remote-debugging-pipe", "--disable-background-networking",
                 "--window-size=1280,900", f"--user-data-dir={profile}"]
        if os.geteuid() == 0:
            flags.append("--no-sandbox")  # Chromium has none for root.
        self.process = subprocess.Popen(
            ["sh", "-c", 'exec "$@" 3<&0 4>&1 </dev/null >/dev/null 2>&1', "sh", CHROMIUM, *flags],
            stdin=subprocess.PIPE, stdout=subprocess.PIPE)
        self.last_id, self.session = 0, {}
        target = self.call("Target.createTarget", url="about:blank")
        self.session = self.call("Target.attachToTarget", flatten=True, **target)

    def close(self):
        self.process.communicate()  # Chromium quits once its pipe is closed.

    def call(self, method, **params):
        self.last_id += 1
        command = {"id": self.last_id, "method": method, "params": params, **self.session}
        self.process.stdin.write(json.dumps(command).encode() + b"\0")
        self.process.stdin.flush()
        while (reply := self.receive()).get("id") != self.last_id:
            pass
        assert "error" not in reply, reply
        return reply["result"]

    def receive(self):
        message = bytearray()
        while (byte := self.process.stdout.read(1)) != b"\0":
            assert byte, "Chromium has stopped, or wasn't found. CHROME_PATH can say where it is."
            message += byte
        return json.loads(message)

    def run(self, script):
        answer = self.call("Runtime.evaluate", expression=script, returnByValue=True)
        assert "exceptionDetails" not in answer, answer
        return answer["result"].get("value")

    def wait_for(self, script):
        deadline = time.monotonic() + 20
        while not (value := self.run(script)):
            assert time.monotonic() < deadline, f"It never came true: {script}"
            time.sleep(0.05)
        return value


class MouseButtons(unittest.TestCase):
    def open_with(self, tool):
        tab.call("Page.navigate", url=f"{address}/icon.svg")
        tab.run(f"localStorage.clear(); localStorage.cluster = {json.dumps(CLUSTER)}")
        tab.call("Page.navigate", url=address)
        tab.wait_for("!!document.querySelector('.drawing .outline')")
        tab.run(f"document.querySelectorAll('.tools button')[{TOOLS.index(tool)}].click()")
        tab.wait_for(f"!!document.querySelector('.paper.tool-{tool.lower()}')")
        self.sheet = tab.run("document.querySelector('.paper').getBoundingClientRect().toJSON()")

    def drag(self, button, right, down, over=None):
        box = over or self.sheet
        x, y = box["x"] + box["width"] / 2, box["y"] + box["height"] / 2
        for kind, share in [("Pressed", 0), ("Moved", 0.5), ("Moved", 1), ("Released", 1)]:
            tab.call("Input.dispatchMouseEvent", type=f"mouse{kind}", button=button, clickCount=1,
                     buttons=0 if kind == "Released" else HELD[button],
                     x=x + right * share, y=y + down * share)

    def expect_camera(self, yaw, pitch, right, down):
        """Expects the camera to have come to this, and the crystals not to have changed."""
        camera = json.loads(tab.wait_for("localStorage.camera"))
        found = [camera["yaw"], camera["pitch"], camera["shift"]["x"], camera["shift"]["y"]]
        for number, expected in zip(found, [yaw, pitch, right, down]):
            self.assertAlmostEqual(number, expected, delta=0.01, msg=camera)
        self.assertEqual(camera["zoom"], 1)
        self.assertEqual(tab.run("localStorage.cluster"), CLUSTER)

    def test_the_right_button_turns_with_any_tool(self):
        for tool in TOOLS:
            with self.subTest(tool):
                self.open_with(tool)
                self.drag("right", 100, 50)
                self.expect_camera(yaw=40, pitch=12 + 20, right=0, down=0)

    def test_the_middle_button_slides_the_paper_with_any_tool(self):
        for tool in TOOLS:
            with self.subTest(tool):
                self.open_with(tool)
                self.drag("middle", 100, -50)
                pixel = 800 / min(self.sheet["width"], self.sheet["height"])
                self.expect_camera(yaw=0, pitch=12, right=100 * pixel, down=-50 * pixel)

    def test_the_right_button_opens_no_menu(self):
        self.open_with("Draw")
        tab.run("addEventListener('contextmenu', event => window.menu = event)")
        self.drag("right", 100, 50)
        tab.wait_for("!!window.menu")
        self.assertTrue(tab.run("menu.defaultPrevented"))

    def test_no_menu_takes_the_release_from_the_light(self):
        self.open_with("Draw")
        ball = tab.run("document.querySelector('.ball').getBoundingClientRect().toJSON()")
        tab.run("addEventListener('contextmenu', event => window.menu = event)")
        self.drag("right", 10, 10, over=ball)
        tab.wait_for("!!window.menu")
        self.assertTrue(tab.run("menu.defaultPrevented"))

    def test_the_left_button_still_draws_afterward(self):
        self.open_with("Draw")
        for button in ["right", "middle", "left"]:
            self.drag(button, 100, 50)
        tab.wait_for("JSON.parse(localStorage.cluster).crystals.length == 2")


signal.signal(signal.SIGALRM, lambda *_: sys.exit("The drags took over five minutes."))
signal.alarm(300)
handler = functools.partial(QuietHandler, directory=os.environ["SITE"])
with (http.server.ThreadingHTTPServer(("127.0.0.1", 0), handler) as server,
      tempfile.TemporaryDirectory(ignore_cleanup_errors=True) as profile,
      contextlib.closing(Tab(profile)) as tab):
    threading.Thread(target=server.serve_forever, daemon=True).start()
    address = "http://%s:%d" % server.server_address
    unittest.main(failfast=True)

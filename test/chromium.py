"""Serves the built page and opens Chromium, for the scripts beside this file."""
import contextlib
import functools
import http.server
import json
import os
import shutil
import signal
import subprocess
import sys
import tempfile
import threading
import time

CHROMIUM = (os.environ.get("CHROME_PATH") or os.environ.get("CHROME") or shutil.which("chromium")
            or shutil.which("chromium-browser") or "google-chrome")


class QuietHandler(http.server.SimpleHTTPRequestHandler):
    def log_message(self, *_):
        pass


class Tab:
    """A tab in Chromium, which takes DevTools commands on descriptor 3 and answers on 4."""

    def __init__(self, profile):
        flags = ["--headless", "--remote-debugging-pipe", "--disable-background-networking",
                 "--window-size=1280,900", f"--user-data-dir={profile}"]
        if os.geteuid() == 0:
            flags.append("--no-sandbox")  # Chromium has none for root.
        self.process = subprocess.Popen(
            ["sh", "-c", 'exec "$@" 3<&0 4>&1 </dev/null >/dev/null 2>&1', "sh", CHROMIUM, *flags],
            stdin=subprocess.PIPE, stdout=subprocess.PIPE)
        self.last_id, self.session = 0, {}
        target = self.call("Target.createTarget", url="about:blank")
        self.session = self.call("Target.attachToTarget", flatten=True, **target)

    def close(self):
        self.process.communicate()  # Chromium quits once its pipe is closed.

    def call(self, method, **params):
        self.last_id += 1
        command = {"id": self.last_id, "method": method, "params": params, **self.session}
        self.process.stdin.write(json.dumps(command).encode() + b"\0")
        self.process.stdin.flush()
        while (reply := self.receive()).get("id") != self.last_id:
            pass
        assert "error" not in reply, reply
        return reply["result"]

    def receive(self):
        message = bytearray()
        while (byte := self.process.stdout.read(1)) != b"\0":
            assert byte, "Chromium has stopped, or wasn't found. CHROME_PATH can say where it is."
            message += byte
        return json.loads(message)

    def run(self, script):
        answer = self.call("Runtime.evaluate", expression=script, returnByValue=True)
        assert "exceptionDetails" not in answer, answer
        return answer["result"].get("value")

    def wait_for(self, script):
        deadline = time.monotonic() + 20
        while not (value := self.run(script)):
            assert time.monotonic() < deadline, f"It never came true: {script}"
            time.sleep(0.05)
        return value


@contextlib.contextmanager
def session():
    """Gives a tab and the page's address, for up to five minutes."""
    signal.signal(signal.SIGALRM, lambda *_: sys.exit("The script took over five minutes."))
    signal.alarm(300)
    handler = functools.partial(QuietHandler, directory=os.environ["SITE"])
    with (http.server.ThreadingHTTPServer(("127.0.0.1", 0), handler) as server,
          tempfile.TemporaryDirectory(ignore_cleanup_errors=True) as profile,
          contextlib.closing(Tab(profile)) as tab):
        threading.Thread(target=server.serve_forever, daemon=True).start()
        yield tab, "http://%s:%d" % server.server_address

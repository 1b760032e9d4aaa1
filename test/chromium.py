"""Drives a real Chromium over its debugging pipe, for the scripts in this folder.

A page test can't kill its browser, set its font, or press a key while another tab is loading.
"""
import contextlib
import functools
import http.server
import json
import os
import shutil
import signal
import subprocess
import sys
import tempfile
import threading
import time

CHROMIUM = os.environ.get("CHROME_PATH") or shutil.which("chromium")


class Site(http.server.SimpleHTTPRequestHandler):
    def log_message(self, *_):
        pass


class Server(http.server.ThreadingHTTPServer):
    request_queue_size = 64


def serve():
    """Serves the built site until the script ends, and returns its address."""
    if not CHROMIUM:
        with open(os.environ["SKIP_FILE"], "w") as reason:
            reason.write("There's no Chromium.")
        sys.exit()
    server = Server(("127.0.0.1", 0), functools.partial(Site, directory=os.environ["SITE"]))
    threading.Thread(target=server.serve_forever, daemon=True).start()
    return f"http://127.0.0.1:{server.server_port}/"


PAGE = serve()


def new_profile():
    return tempfile.TemporaryDirectory(ignore_cleanup_errors=True)


class Browser:
    """A browser that's killed at the end of its `with`."""

    def __init__(self, profile, *flags):
        # Chromium reads its commands from file 3, and writes its replies to file 4.
        self.process = subprocess.Popen(
            ["sh", "-c", 'exec "$@" 3<&0 4>&1 </dev/null >/dev/null 2>&1', "sh", CHROMIUM,
             "--headless", "--no-sandbox", "--disable-background-networking",
             "--remote-debugging-pipe", f"--user-data-dir={profile}", *flags],
            stdin=subprocess.PIPE, stdout=subprocess.PIPE, start_new_session=True)
        self.calls = 0

    def __enter__(self):
        return self

    def __exit__(self, *_):
        os.killpg(self.process.pid, signal.SIGKILL)
        self.process.wait()

    def call(self, method, session=None, **params):
        self.calls += 1
        command = {"id": self.calls, "method": method, "params": params, **(session or {})}
        self.process.stdin.write(json.dumps(command).encode() + b"\0")
        self.process.stdin.flush()
        while True:
            text = bytearray()
            while (byte := self.process.stdout.read(1)) != b"\0":
                if not byte:
                    sys.exit("Chromium has gone.")
                text += byte
            if (reply := json.loads(text)).get("id") == self.calls:
                return reply.get("result", {})

    def open(self, match, background=False):
        """Opens a match in a new tab, and doesn't wait for it to load."""
        url = f"{PAGE}?match={match}"
        target = self.call("Target.createTarget", url=url, background=background)
        return Tab(self, self.call("Target.attachToTarget", flatten=True, **target))


@contextlib.contextmanager
def new_browser(*flags):
    with new_profile() as profile, Browser(profile, *flags) as browser:
        yield browser


def control(label):
    """The script that finds the control with this label."""
    return ("[...document.querySelectorAll('button, [role=button]')]"
            f".find(it => (it.ariaLabel ?? it.textContent) == {json.dumps(label)})")


class Tab:
    def __init__(self, browser, session):
        self.call = functools.partial(browser.call, session=session)

    def run(self, script):
        reply = self.call("Runtime.evaluate", expression=script, returnByValue=True, awaitPromise=True)
        return reply.get("result", {}).get("value")

    def wait_until(self, script, complaint):
        for _ in range(1000):
            if self.run(script):
                return
            time.sleep(0.03)
        raise AssertionError(complaint)

    def wait_for(self, *labels):
        for label in labels:
            self.wait_until(f"{control(label)} != null", f"The page doesn't show “{label}”.")

    def click(self, *labels):
        for label in labels:
            self.wait_for(label)
            self.run(f"{control(label)}.dispatchEvent(new MouseEvent('click', {{ bubbles: true }}))")

    def press(self, *keys):
        for key in keys:
            for kind in ["keyDown", "keyUp"]:
                self.call("Input.dispatchKeyEvent", type=kind, key=key)

    def is_solved(self):
        return self.run("document.querySelector('.result-card') != null")

    def solve_by_hints(self):
        self.wait_for("Hint")
        while not self.is_solved():
            self.press("h")

    def set_screen(self, width, height, font=16, has_touch=True):
        self.call("Emulation.setDeviceMetricsOverride", width=width, height=height,
                  deviceScaleFactor=1, mobile=has_touch)
        self.call("Emulation.setTouchEmulationEnabled", enabled=has_touch)
        self.call("Page.setFontSizes", fontSizes={"standard": font})
        self.wait_until(f"innerWidth == {width} && innerHeight == {height}"
                        f" && getComputedStyle(document.documentElement).fontSize == '{font}px'",
                        "The screen doesn't change.")

    def boxes(self, selector):
        """Where each element that's drawn is, as left, top, right and bottom."""
        return self.run(f"[...document.querySelectorAll({json.dumps(selector)})]"
                        ".filter(it => it.checkVisibility()).map(it => it.getBoundingClientRect())"
                        ".map(box => [box.left, box.top, box.right, box.bottom])")

    def reload(self):
        self.run("window.isOld = true")
        self.call("Page.reload")
        self.wait_until("!window.isOld", "The page doesn't reload.")

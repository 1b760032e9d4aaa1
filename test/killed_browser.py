#!/usr/bin/env python3
"""Plays in a real Chromium, kills it, and expects the work to be there when it's opened again.

A page test can't kill its browser, so this drives one over its debugging pipe.
"""
import functools
import http.server
import json
import os
import shutil
import signal
import subprocess
import sys
import tempfile
import threading
import time

CHROMIUM = os.environ.get("CHROME_PATH") or shutil.which("chromium")


class Browser:
    def __init__(self, profile, address):
        # Chromium reads its commands from file 3, and writes its replies to file 4.
        self.process = subprocess.Popen(
            ["sh", "-c", 'exec "$@" 3<&0 4>&1 </dev/null >/dev/null 2>&1', "sh", CHROMIUM,
             "--headless", "--no-sandbox", "--disable-background-networking",
             "--remote-debugging-pipe", f"--user-data-dir={profile}"],
            stdin=subprocess.PIPE, stdout=subprocess.PIPE, start_new_session=True)
        self.calls, self.tab = 0, {}
        target = self.call("Target.createTarget", url=address)["result"]
        self.tab = self.call("Target.attachToTarget", flatten=True, **target)["result"]

    def __enter__(self):
        return self

    def __exit__(self, *_):
        os.killpg(self.process.pid, signal.SIGKILL)
        self.process.wait()

    def call(self, method, **params):
        self.calls += 1
        command = {"id": self.calls, "method": method, "params": params, **self.tab}
        self.process.stdin.write(json.dumps(command).encode() + b"\0")
        self.process.stdin.flush()
        while True:
            text = b""
            while (byte := self.process.stdout.read(1)) != b"\0":
                if not byte:
                    sys.exit("Chromium has gone.")
                text += byte
            if (reply := json.loads(text)).get("id") == self.calls:
                return reply

    def wait_for(self, label):
        """Returns the script that finds the control with this label, once it's drawn."""
        control = ("[...document.querySelectorAll('button, [role=button]')]"
                   f".find(it => (it.ariaLabel ?? it.textContent) == {json.dumps(label)})")
        for _ in range(200):
            reply = self.call("Runtime.evaluate", expression=f"{control} != null")
            if reply.get("result", {}).get("result", {}).get("value"):
                return control
            time.sleep(0.1)
        sys.exit(f"The page doesn't show “{label}”.")

    def click(self, label):
        click = "dispatchEvent(new MouseEvent('click', { bubbles: true }))"
        self.call("Runtime.evaluate", expression=f"{self.wait_for(label)}.{click}")


class Site(http.server.SimpleHTTPRequestHandler):
    def log_message(self, *_):
        pass


if not CHROMIUM:
    with open(os.environ["SKIP_FILE"], "w") as reason:
        reason.write("There's no Chromium.")
    sys.exit()

server = http.server.ThreadingHTTPServer(
    ("127.0.0.1", 0), functools.partial(Site, directory=os.environ["SITE"]))
threading.Thread(target=server.serve_forever, daemon=True).start()
page = f"http://127.0.0.1:{server.server_port}/"

with tempfile.TemporaryDirectory(ignore_cleanup_errors=True) as profile:
    with Browser(profile, f"{page}?match=undercard-1") as browser:
        for label in ["Carmen: no move yet", "Cross out Puma", "Condor or Twister?"]:
            browser.click(label)
        browser.wait_for("Condor beats Twister")
        time.sleep(3)

    # Opening another match saves too, and that mustn't overwrite what's being brought back.
    with Browser(profile, f"{page}?match=undercard-2") as browser:
        browser.click("Previous match")
        browser.wait_for("Carmen: Condor, Lightning, Twister or Volcano")
        browser.wait_for("Condor beats Twister")

        # The trial begins with the later of its two wrestlers, so their order has to be kept too.
        for label in ["What if", "Marta: no move yet", "Cross out Twister", "Juana: no move yet, 2 wins",
                      "Cross out Condor"]:
            browser.click(label)
        browser.wait_for("Juana: Puma, Lightning, Twister or Volcano, 2 wins (trial)")
        time.sleep(3)

    with Browser(profile, f"{page}?match=undercard-1") as browser:
        browser.wait_for("Juana: Puma, Lightning, Twister or Volcano, 2 wins (trial)")
        browser.click("Rule it out")
        for label in ["Marta: Twister", "Juana: no move yet, 2 wins",
                      "Carmen: Condor, Lightning, Twister or Volcano", "Condor beats Twister"]:
            browser.wait_for(label)

#!/usr/bin/env python3
"""Double taps on a slow phone.

A page test's clock stands still while the page works, so it can't have a tap that's made early and
handled late. This sends real ones to the built site, in Chromium.
"""
import functools
import http.server
import json
import os
import pathlib
import shutil
import subprocess
import tempfile
import threading
import time

# The visit in hand is 1979, with one patch. A second try at 1961 is ready to go home.
SAVE = (pathlib.Path(__file__).parent / "saves/mended_try_at_1961.json").read_text()
AS_LEFT = "Visit 4 · 1979|4 of 9 holes mended|67 of 106 stitches left"
STARTED_OVER = "Visit 4 · 1979|0 of 9 holes mended|106 of 106 stitches left"
STALL = "for (const end = performance.now() + 1200; performance.now() < end;);"


class Site(http.server.SimpleHTTPRequestHandler):
    def log_message(self, *_):
        pass


class Phone:
    """Chromium with a touch screen of 390 by 800, driven through its debugging pipe."""

    def __init__(self, profile, address):
        self.address, self.last_id, self.unread, self.session = address, 0, b"", {}
        chromium = os.environ.get("CHROME_PATH") or shutil.which("chromium") or "google-chrome"
        flags = ["--headless", "--remote-debugging-pipe", f"--user-data-dir={profile}"]
        if os.geteuid() == 0:
            flags.append("--no-sandbox")  # Root can't have one.

        # Chromium reads from descriptor 3, and writes to 4.
        self.process = subprocess.Popen(
            ["sh", "-c", 'exec "$@" 3<&0 4>&1 >/dev/null 2>&1', "sh", chromium, *flags],
            stdin=subprocess.PIPE, stdout=subprocess.PIPE, bufsize=0)
        tab = self.ask("Target.createTarget", url="about:blank")
        self.session = self.ask("Target.attachToTarget", flatten=True, **tab)
        self.ask("Emulation.setDeviceMetricsOverride",
                 width=390, height=800, deviceScaleFactor=3, mobile=True)
        self.ask("Emulation.setTouchEmulationEnabled", enabled=True)
        self.load()

    def send(self, method, **params):
        self.last_id += 1
        message = {"id": self.last_id, "method": method, "params": params, **self.session}
        self.process.stdin.write(json.dumps(message).encode() + b"\0")

    def ask(self, method, **params):
        self.send(method, **params)
        while True:
            while b"\0" not in self.unread:
                more = self.process.stdout.read(65536)
                assert more, "Chromium has gone"
                self.unread += more
            text, self.unread = self.unread.split(b"\0", 1)
            reply = json.loads(text)
            if reply.get("id") == self.last_id:
                assert "result" in reply, reply
                return reply["result"]

    def run(self, script):
        answer = self.ask("Runtime.evaluate", expression=script, returnByValue=True, awaitPromise=True)
        assert "exceptionDetails" not in answer, answer
        return answer["result"].get("value")

    def settle(self):
        """Waits until the page has handled all that was sent, and no tap could be a second one."""
        for _ in range(3):
            self.run("new Promise(go => requestAnimationFrame(() => setTimeout(go, 250)))")

    def load(self, save=None):
        if save:
            self.run(f"localStorage.setItem('progress', {json.dumps(save)})")
        self.ask("Page.navigate", url=self.address)
        while not self.run("!!document.querySelector('#holes')"):
            time.sleep(0.1)
        self.settle()

    def point_of(self, label, across=0.5):
        return self.run(f"""(() => {{
            const box = [...document.querySelectorAll('button')]
                .find(it => (it.ariaLabel ?? it.textContent) == {json.dumps(label)})
                .getBoundingClientRect()
            return {{ x: box.x + box.width * {across}, y: box.y + box.height / 2 }}
        }})()""")

    def tap(self, point, times=1, apart=0.15):
        """A finger doesn't wait for the page, so nor does this until the last tap is made."""
        start = time.time()
        for i in range(times):
            for kind, points, after in ("touchStart", [point], 0), ("touchEnd", [], 0.04):
                at = start + i * apart + after
                time.sleep(max(at - time.time(), 0))
                self.send("Input.dispatchTouchEvent", type=kind, touchPoints=points, timestamp=at)
        self.settle()

    def expect(self, wanted, case):
        found = self.run("""[...document.querySelectorAll('.tag h2, #holes, #thread, dialog[open] h2')]
            .map(it => it.textContent).join('|')""")
        assert found == wanted, f"{case}: the page has {found}"


def open_card(phone):
    phone.load(SAVE)
    phone.tap(phone.point_of("Send him home"))


def check(phone):
    open_card(phone)
    phone.ask("Emulation.setCPUThrottlingRate", rate=4)
    phone.tap({"x": 65, "y": 710}, times=2)
    phone.ask("Emulation.setCPUThrottlingRate", rate=1)
    phone.expect(AS_LEFT, "slowed four times")
    phone.load()
    phone.expect(AS_LEFT, "after a reload")

    # These lie over "Start this visit over" and Undo. The last tap is no longer quick, but the card
    # is still on the screen.
    for across, apart in (0.2, 0.15), (0.5, 0.15), (0.2, 0.8):
        open_card(phone)
        point = phone.point_of("Return to 1979", across)
        phone.run(f"addEventListener('click', () => {{ {STALL} }}, {{ capture: true, once: true }})")
        phone.tap(point, times=2, apart=apart)
        phone.expect(AS_LEFT, f"{apart} s apart, {across} of the way across")

    open_card(phone)
    point = phone.point_of("Return to 1979", 0.2)
    phone.send("Runtime.evaluate", expression=STALL)
    phone.tap(point, times=2)
    phone.expect(AS_LEFT, "busy since before the first tap")

    phone.tap(phone.point_of("Start this visit over"))
    phone.expect(STARTED_OVER, "a fresh tap")


def main():
    server = http.server.ThreadingHTTPServer(
        ("127.0.0.1", 0), functools.partial(Site, directory=os.environ["SITE"]))
    threading.Thread(target=server.serve_forever, daemon=True).start()
    with tempfile.TemporaryDirectory(ignore_cleanup_errors=True) as profile:
        phone = Phone(profile, f"http://127.0.0.1:{server.server_port}/")
        try:
            check(phone)
        finally:
            phone.process.terminate()
            phone.process.wait()


if __name__ == "__main__":
    main()

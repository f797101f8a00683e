#!/usr/bin/env python3
"""Crashes Chromium's GPU process under the built page, and checks that the stage comes back.

A page test can't do this, since only a real reset wipes a 2D canvas.
"""
import fcntl
import functools
import http.server
import json
import os
import shutil
import subprocess
import tempfile
import threading
import time

# Counts frames and restorings, and gives a small copy of what each canvas on the page holds.
PROBE = """
  window.frameCount = window.restorings = 0;
  (function count() { frameCount++; requestAnimationFrame(count) })();
  addEventListener("contextrestored", () => restorings++, true);
  window.thumbnails = () => [...document.querySelectorAll("canvas")].map(canvas => {
    const pen = new OffscreenCanvas(120, 68).getContext("2d", { willReadFrequently: true });
    pen.drawImage(canvas, 0, 0, 120, 68);
    return [...pen.getImageData(0, 0, 120, 68).data];
  });
  window.press = label =>
    [...document.querySelectorAll("button")].find(it => it.textContent.trim() == label).click();
"""


class QuietHandler(http.server.SimpleHTTPRequestHandler):
    def log_message(self, *_):
        pass


class Tab:
    """A new Chromium with the page open, which is driven through its DevTools pipe."""

    def __init__(self, chromium, profile):
        (their_input, ours_out), (ours_in, their_output) = os.pipe(), os.pipe()

        # Chromium reads from descriptor 3 and writes to 4.
        def connect():
            ends = [fcntl.fcntl(end, fcntl.F_DUPFD, 10) for end in (their_input, their_output)]
            os.dup2(ends[0], 3)
            os.dup2(ends[1], 4)

        flags = [
            "--headless", "--remote-debugging-pipe", f"--user-data-dir={profile}",
            "--window-size=1280,800", "--enable-gpu", "--use-angle=swiftshader",
            "--ignore-gpu-blocklist", "--disable-gpu-process-crash-limit",
        ]
        if os.environ.get("STET_NO_BROWSER_SANDBOX") == "1":
            flags.append("--no-sandbox")
        self.process = subprocess.Popen(
            [chromium, *flags], preexec_fn=connect, close_fds=False, stderr=subprocess.DEVNULL
        )
        os.close(their_input)
        os.close(their_output)
        self.output, self.input = os.fdopen(ours_out, "wb"), os.fdopen(ours_in, "rb")
        self.unread, self.session = b"", None

    def send(self, method, **params):
        call = {"id": 1, "method": method, "params": params}
        if self.session and not method.startswith("Browser."):
            call["sessionId"] = self.session
        self.output.write(json.dumps(call).encode() + b"\0")
        self.output.flush()
        while True:
            while b"\0" not in self.unread:
                more = self.input.read1()
                assert more, "Chromium has stopped"
                self.unread += more
            message, self.unread = self.unread.split(b"\0", 1)
            reply = json.loads(message)
            if "id" in reply:
                return reply["result"]

    def open(self, address):
        target = self.send("Target.createTarget", url=address)["targetId"]
        self.session = self.send("Target.attachToTarget", targetId=target, flatten=True)["sessionId"]
        self.wait_for("document.querySelector('#stage')?.width > 300")
        self.ask(PROBE)

    def ask(self, code):
        reply = self.send("Runtime.evaluate", expression=code, returnByValue=True)
        assert "exceptionDetails" not in reply, reply
        return reply["result"].get("value")

    def wait_for(self, condition):
        deadline = time.monotonic() + 120
        while not self.ask(condition):
            assert time.monotonic() < deadline, f"never came true: {condition}"
            time.sleep(0.05)

    # A GPU that's drawn in software can take over a second for a frame, so the clock is no guide.
    def wait_for_frames(self):
        self.wait_for(f"frameCount >= {self.ask('frameCount') + 3}")


def check_reset(tab, state, is_paused=True):
    tab.wait_for_frames()
    pictures, words = tab.ask("thumbnails()"), tab.ask("document.body.innerText")
    assert all(any(picture) for picture in pictures), f"{state}: a canvas is blank to begin with"
    tab.ask("restorings = 0")
    tab.send("Browser.crashGpuProcess")
    tab.wait_for(f"restorings >= {len(pictures)}")
    tab.wait_for_frames()
    for index, picture in enumerate(tab.ask("thumbnails()")):
        assert picture == pictures[index], f"{state}: canvas {index} isn't as it was"
    if is_paused:
        assert tab.ask("document.body.innerText") == words, f"{state}: the show has changed"


def check(tab):
    check_reset(tab, "on a new page", is_paused=False)

    tab.ask("press('Show me')")
    tab.wait_for("document.querySelector('input[type=range]').value >= 6 * 240")
    tab.ask("press('Pause')")
    check_reset(tab, "in a pause")

    tab.ask("press('Previous event')")
    check_reset(tab, "in a replay")

    tab.ask("press('Big')")
    window = dict(width=900, height=700, deviceScaleFactor=1, mobile=False)
    tab.send("Emulation.setDeviceMetricsOverride", **window)
    check_reset(tab, "in Big, after a resize")


def main():
    chromium = os.environ.get("CHROME_PATH") or shutil.which("chromium")
    if not chromium:
        with open(os.environ["SKIP_FILE"], "w") as reason:
            reason.write("Chromium isn't on the PATH.")
        return

    handler = functools.partial(QuietHandler, directory=os.environ["SITE"])
    server = http.server.ThreadingHTTPServer(("localhost", 0), handler)
    with tempfile.TemporaryDirectory(ignore_cleanup_errors=True) as profile:
        tab = Tab(chromium, profile)
        threading.Thread(target=server.serve_forever, daemon=True).start()
        try:
            tab.open(f"http://localhost:{server.server_port}/")
            check(tab)
        finally:
            tab.process.terminate()
            tab.process.wait()


main()

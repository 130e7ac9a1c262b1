#!/usr/bin/env python3
"""Crashes Chromium's graphics process twice under each screen, and waits for the same picture.

A page test can't take a 2D canvas away, so this drives the built site through DevTools.
"""
import contextlib
import functools
import http.server
import json
import os
import shutil
import signal
import subprocess
import sys
import tempfile
import threading
import time

ORDER = ["tracks_left", "all_left", "ridges_left", "ridges_right",
         "trunks_left", "tracks_right", "all_right", "trunks_right"]
READINGS = [27, -3, 11, 3, -7, -13, 17, 21]

# Each screen has this many readings saved, and these buttons to press.
SCREENS = [
    ("the first screen", 0, []),
    ("an untouched stretch", 2, []),
    ("a verdict", 2, ["Tip left 0.1°", "Release the wagon"]),
    ("the findings", 8, []),
    ("the hill", 8, ["Visit your hill"]),
]

# The page clears the canvas each time that it paints. Stillness is counted in frames, so that a slow
# machine isn't taken for a picture that has stopped.
WATCH_CANVAS = """
  window.restores = 0
  addEventListener("contextrestored", () => restores++, true)
  const clear = CanvasRenderingContext2D.prototype.clearRect
  CanvasRenderingContext2D.prototype.clearRect = function (...box) {
    window.stillFrames = 0
    clear.apply(this, box)
  }
  const count = () => { window.stillFrames++; requestAnimationFrame(count) }
  count()
"""

# The average difference between two screenshots' color values, out of 255.
DIFFERENCE = """async (...pictures) => {
  const [a, b] = await Promise.all(pictures.map(async png => {
    const image = await createImageBitmap(new Blob([Uint8Array.from(atob(png), c => c.charCodeAt())]))
    const pen = new OffscreenCanvas(image.width, image.height).getContext("2d", {willReadFrequently: true})
    pen.drawImage(image, 0, 0)
    return pen.getImageData(0, 0, image.width, image.height).data
  }))
  return a.reduce((sum, value, i) => sum + Math.abs(value - b[i]), 0) / a.length
}"""

# How Chromium smooths the ring's finest edges depends on what it has drawn before, which makes a
# difference of about 0.02. An empty view makes one of over 20.
SMOOTHING = 0.1


class Site(http.server.SimpleHTTPRequestHandler):
    def log_message(self, *_):
        pass


class Browser:
    def __init__(self, chromium, profile):
        # DevTools reads its commands from descriptor 3, and answers on 4.
        self.process = subprocess.Popen(
            ["sh", "-c", 'exec "$@" 3<&0 4>&1 >/dev/null 2>&1', "sh", chromium, "--headless",
             "--no-sandbox", "--remote-debugging-pipe", f"--user-data-dir={profile}",
             "--window-size=1000,700", "--use-angle=swiftshader", "--ignore-gpu-blocklist",
             "--enable-gpu-rasterization", "--disable-gpu-process-crash-limit"],
            stdin=subprocess.PIPE, stdout=subprocess.PIPE, start_new_session=True)
        self.unread, self.calls, self.tab = b"", 0, {}
        target = self.call("Target.createTarget", url="about:blank")["targetId"]
        self.tab = self.call("Target.attachToTarget", targetId=target, flatten=True)

    def call(self, method, **params):
        self.calls += 1
        tab = {} if method.startswith("Browser.") else self.tab
        command = {"id": self.calls, "method": method, "params": params, **tab}
        self.process.stdin.write(json.dumps(command).encode() + b"\0")
        self.process.stdin.flush()
        while True:
            while b"\0" not in self.unread:
                self.unread += self.process.stdout.read1() or sys.exit("Chromium has gone")
            message, self.unread = self.unread.split(b"\0", 1)
            reply = json.loads(message)
            if reply.get("id") == self.calls:
                return reply["result"] if "result" in reply else sys.exit(f"{method}: {reply}")

    def value(self, script):
        return self.call("Runtime.evaluate", expression=script, awaitPromise=True)["result"].get("value")

    def wait_for(self, script):
        if not becomes_true(60, lambda: self.value(script)):
            sys.exit(f"timed out on {script}")

    # Reading the canvas's own pixels would move it off the graphics process.
    def picture(self):
        box = json.loads(self.value(
            'JSON.stringify(document.querySelector("canvas").getBoundingClientRect())'))
        clip = {side: box[side] for side in ("x", "y", "width", "height")}
        return self.call("Page.captureScreenshot", clip={**clip, "scale": 1})["data"]

    def close(self):
        os.killpg(self.process.pid, signal.SIGKILL)
        self.process.wait()


def becomes_true(seconds, condition):
    deadline = time.monotonic() + seconds
    while not condition():
        if time.monotonic() > deadline:
            return False
        time.sleep(0.1)
    return True


def open_screen(browser, address, readings, buttons):
    saved = json.dumps({"survey": {"seed": 7, "order": ORDER, "slopes": READINGS[:readings]}})
    browser.call("Page.enable")
    browser.call("Page.addScriptToEvaluateOnNewDocument", source=WATCH_CANVAS)
    browser.call("Page.navigate", url=f"{address}icon.svg")
    browser.wait_for('location.pathname == "/icon.svg"')
    browser.value(f'localStorage.setItem("survey", {json.dumps(saved)})')
    browser.call("Page.navigate", url=address)
    for label in buttons:
        button = f"""[...document.querySelectorAll("button:enabled")]
          .find(it => (it.ariaLabel ?? it.textContent) == {json.dumps(label)})"""
        browser.wait_for(f"!!{button}")
        browser.value(f"stillFrames = 0; {button}.click()")
    browser.wait_for("window.stillFrames > 60")


def comes_back(browser):
    controls = 'document.querySelector(".panel").outerHTML'
    picture, panel, restores = browser.picture(), browser.value(controls), browser.value("restores")
    browser.call("Browser.crashGpuProcess")
    browser.wait_for(f"restores > {restores}")

    def is_back():
        return browser.value(f'({DIFFERENCE})("{picture}", "{browser.picture()}")') < SMOOTHING

    return becomes_true(10, is_back) and browser.value(controls) == panel


def main():
    signal.signal(signal.SIGALRM, lambda *_: sys.exit("timed out"))
    signal.alarm(300)
    chromium = os.environ.get("CHROME_PATH") or shutil.which("chromium") or sys.exit("no Chromium")
    server = http.server.ThreadingHTTPServer(
        ("127.0.0.1", 0), functools.partial(Site, directory=os.environ["SITE"]))
    threading.Thread(target=server.serve_forever, daemon=True).start()
    blank = []
    for name, readings, buttons in SCREENS:
        with tempfile.TemporaryDirectory(ignore_cleanup_errors=True) as profile:
            with contextlib.closing(Browser(chromium, profile)) as browser:
                open_screen(browser, f"http://127.0.0.1:{server.server_port}/", readings, buttons)
                if not (comes_back(browser) and comes_back(browser)):
                    blank.append(name)
    if blank:
        sys.exit("The picture didn't come back on " + ", ".join(blank))


main()

"""What the scripts share: a real Chromium, with the built site to open in it.

A script can press keys, touch, resize, download, run JavaScript and read the screen's pixels. Much
of that is beyond a page test, so this speaks Chromium's DevTools protocol itself.
"""
import base64
import http.server
import json
import os
import shutil
import signal
import subprocess
import tempfile
import threading
import time
import unittest
from pathlib import Path
from statistics import mean

WATCHERS = "?cloth=ama.10.18-kofi.14.12.lob-bisi.16.8-tunde.10.16.lob-nia.12.20-sefu.16.4-2-market"

# Two drawings of one cloth differ by up to 8 in 255 along a line of pixels, even far from a join.
ANTIALIASING = 12

KEY_CODES = {"Enter": 13, " ": 32, "ArrowLeft": 37, "ArrowUp": 38, "ArrowRight": 39, "ArrowDown": 40,
             "x": 88}
CTRL = 2  # This is its bit among a key's modifiers.

# The browser decodes its own screenshots, since Python has no reader of PNG.
DECODE = """async png => {
  const file = new Blob([Uint8Array.from(atob(png), letter => letter.charCodeAt(0))])
  const image = await createImageBitmap(file)
  const canvas = new OffscreenCanvas(image.width, image.height).getContext("2d")
  canvas.drawImage(image, 0, 0)
  const reader = new FileReader()
  reader.readAsDataURL(new Blob([canvas.getImageData(0, 0, image.width, image.height).data]))
  await new Promise(done => reader.onload = done)
  return [image.width, image.height, reader.result.split(",")[1]]
}"""


def labeled(label):
    """A selector for the control that has this aria-label."""
    return f'[aria-label="{label}"]'


def difference(color, other):
    return max(abs(one - two) for one, two in zip(color, other))


def off_by(picture, other, line):
    return mean(difference(picture.color_at(*at), other.color_at(*at)) for at in line)


def wait_for(what, find):
    deadline = time.monotonic() + 60
    while not (found := find()):
        assert time.monotonic() < deadline, f"gave up waiting for {what}"
        time.sleep(0.05)
    return found


class Screenshot:
    def __init__(self, width, height, rgba):
        self.width, self.height, self.rgba = width, height, base64.b64decode(rgba)

    def color_at(self, x, y):
        assert 0 <= x < self.width and 0 <= y < self.height, f"({x}, {y}) is off the screen"
        at = 4 * (int(y) * self.width + int(x))
        return tuple(self.rgba[at:at + 3])


class Site(http.server.SimpleHTTPRequestHandler):
    def __init__(self, *request):
        super().__init__(*request, directory=os.environ["SITE"])

    def log_message(self, *_):
        pass


class BrowserTest(unittest.TestCase):
    """Each test has a browser of its own, with one tab."""

    def setUp(self):
        signal.alarm(300)  # If that ends the script, Chromium sees its pipe close, and ends too.
        self.server = http.server.ThreadingHTTPServer(("127.0.0.1", 0), Site)
        self.addCleanup(self.server.server_close)
        self.addCleanup(self.server.shutdown)
        threading.Thread(target=self.server.serve_forever).start()

        self.folder = Path(tempfile.mkdtemp())
        self.addCleanup(shutil.rmtree, self.folder, ignore_errors=True)
        self.start_chromium()
        self.session = {}
        self.send("Browser.setDownloadBehavior", behavior="allow", downloadPath=str(self.folder))
        tab = self.send("Target.createTarget", url="about:blank")
        self.session = self.send("Target.attachToTarget", flatten=True, **tab)
        self.send("Emulation.setFocusEmulationEnabled", enabled=True)  # As if its window were in front.

    def start_chromium(self):
        program = os.environ.get("CHROME") or os.environ.get("CHROME_PATH") or "chromium"
        flags = ["--headless", "--remote-debugging-pipe", "--force-color-profile=srgb",
                 "--disable-background-networking", f"--user-data-dir={self.folder}/profile"]
        if os.geteuid() == 0:
            flags.append("--no-sandbox")  # Chromium has none for root.

        # It takes commands on descriptor 3, and answers on 4.
        command = ["sh", "-c", 'exec "$@" 3<&0 4>&1 >/dev/null 2>&1', "sh", program, *flags]
        self.chromium = subprocess.Popen(command, stdin=subprocess.PIPE, stdout=subprocess.PIPE)
        self.addCleanup(self.chromium.communicate)
        self.unread = bytearray()

    def receive(self):
        while b"\0" not in self.unread:
            more = self.chromium.stdout.read1(1 << 20)
            assert more, "Chromium isn't running. If it's not on the PATH, set CHROME_PATH."
            self.unread += more
        message, _, self.unread = self.unread.partition(b"\0")
        return json.loads(message)

    def send(self, method, **params):
        command = {"id": 1, "method": method, "params": params, **self.session}
        self.chromium.stdin.write(json.dumps(command).encode() + b"\0")
        self.chromium.stdin.flush()
        while "id" not in (reply := self.receive()):
            pass  # That was an event.
        assert "result" in reply, reply
        return reply["result"]

    def call(self, function, *arguments, after_frames=0):
        """Calls a JavaScript function in the page, once that has drawn so many more frames."""
        expression = f"""(async () => {{
          for (let frame = 0; frame < {after_frames}; frame++) await new Promise(requestAnimationFrame)
          return ({function})(...{json.dumps(arguments)})
        }})()"""
        reply = self.send(
            "Runtime.evaluate", expression=expression, awaitPromise=True, returnByValue=True)
        assert "exceptionDetails" not in reply, reply
        return reply["result"].get("value")

    def resize(self, width, height, pixel_ratio=1):
        self.send("Emulation.setDeviceMetricsOverride",
                  width=width, height=height, deviceScaleFactor=pixel_ratio, mobile=False)

    def add_touch_screen(self):
        self.send("Emulation.setTouchEmulationEnabled", enabled=True)

    def visit(self, url, width=1280, height=720, pixel_ratio=1):
        self.resize(width, height, pixel_ratio)
        self.send("Page.navigate", url=url)
        has_loaded = "url => location.href == url && document.readyState == 'complete'"
        wait_for(url, lambda: self.call(has_loaded, url))

    def open_site(self, query="", **window):
        self.visit(f"http://127.0.0.1:{self.server.server_port}/{query}", **window)

    def click(self, label):
        wait_for(label, lambda: self.call("""label => {
          const button = [...document.querySelectorAll("button")]
            .find(it => (it.ariaLabel ?? it.textContent) == label)
          button?.click()
          return button != null
        }""", label))

    def focus(self, selector, scrolls=True):
        self.call("(it, preventScroll) => document.querySelector(it).focus({ preventScroll })",
                  selector, not scrolls)

    def press(self, key, times=1, modifiers=0):
        """Holds a key down until it has come so many times."""
        for kind in ["keyDown"] * times + ["keyUp"]:
            self.send("Input.dispatchKeyEvent", type=kind, key=key, modifiers=modifiers,
                      windowsVirtualKeyCode=KEY_CODES[key])

    def can_undo(self):
        return self.call("""() => !document.querySelector("[aria-label=Undo]")
          .matches(":disabled, [aria-disabled=true]")""", after_frames=2)

    def export(self, settings, layout, query=""):
        self.open_site(query)
        for label in "Back to the start", *settings, "Export", layout, "Download SVG":
            self.click(label)
        return wait_for("the file", lambda: next(self.folder.glob("*.svg"), None))

    def screenshot(self):
        png = self.send("Page.captureScreenshot", optimizeForSpeed=True)["data"]
        return Screenshot(*self.call(DECODE, png))

    def show(self, html, width, height):
        """Takes a screenshot of a page of the script's own, which is beside the downloads."""
        page = self.folder / f"{hash(html)}.html"
        page.write_text(f"<style>body {{ margin: 0 }} svg {{ display: block }}</style>{html}")
        self.visit(page.as_uri(), width, height)
        return self.screenshot()

    def as_background(self, file, width, height, size="auto", behind="white"):
        """Shows a file tiled over the window. It's also the page's one image, which is hidden."""
        background = f"{behind} url({file.name}) 0 0 / {size}"
        return self.show(
            f'<body style="background: {background}"><img hidden src={file.name}>', width, height)

"""Drives the built site in Chromium, for the settings that a page test can't make."""
import base64
import contextlib
import fcntl
import functools
import http.server
import json
import os
import shutil
import subprocess
import tempfile
import threading
import time

# The page gets the same random numbers on every run, and frames only when a script asks for them.
REPEATABLE = """
  let seed = 1
  Math.random = () => (seed = seed * 48271 % 2147483647) / 2147483647
  crypto.getRandomValues = array => {
    const bytes = new Uint8Array(array.buffer, array.byteOffset, array.byteLength)
    bytes.set(bytes.map(() => Math.random() * 256))
    return array
  }

  let now = 0, lastId = 0, waiting = new Map()
  window.requestAnimationFrame = callback => (waiting.set(++lastId, callback), lastId)
  window.cancelAnimationFrame = id => waiting.delete(id)
  window.runFrames = async count => {
    for (let i = 0; i < count; i++) {
      const due = waiting
      waiting = new Map()
      now += 100
      due.forEach(callback => callback(now))
      await scheduler.yield()
    }
  }
"""


class Tab:
    def __init__(self, commands, replies, address):
        self.commands, self.replies, self.address = commands, replies, address
        self.unread, self.last_id, self.session = b"", 0, None
        target = self.send("Target.createTarget", url="about:blank")
        self.session = self.send("Target.attachToTarget", flatten=True, **target)["sessionId"]
        self.send("Page.enable")
        self.send("Emulation.setFocusEmulationEnabled", enabled=True)
        self.send("Page.addScriptToEvaluateOnNewDocument", source="{" + REPEATABLE + "}")

    def send(self, method, **params):
        """Sends a DevTools command, and returns its result."""
        self.last_id += 1
        command = {"id": self.last_id, "method": method, "params": params}
        if self.session:
            command["sessionId"] = self.session
        self.commands.write(json.dumps(command).encode() + b"\0")
        self.commands.flush()
        while True:
            while b"\0" not in self.unread:
                more = self.replies.read1()
                assert more, "Chromium has gone"
                self.unread += more
            message, self.unread = self.unread.split(b"\0", 1)
            reply = json.loads(message)
            if reply.get("id") == self.last_id:
                assert "error" not in reply, reply
                return reply["result"]

    def run(self, script):
        reply = self.send(
            "Runtime.evaluate", expression=script, returnByValue=True, awaitPromise=True
        )
        assert "exceptionDetails" not in reply, reply
        return reply["result"].get("value")

    def each(self, selector, expression):
        """The expression's value for each element that matches, which it knows as `it`."""
        matches = f"[...document.querySelectorAll({json.dumps(selector)})]"
        return self.run(f"{matches}.map(it => ({expression}))")

    def texts(self, selector):
        return self.each(selector, "it.textContent")

    def boxes(self, selector):
        return self.each(selector, "it.getBoundingClientRect().toJSON()")

    def pixels(self):
        """Takes a picture of the window, and returns a function from x and y to their color."""
        picture = self.send("Page.captureScreenshot")["data"]
        width, colors = self.run(f"""(async () => {{
          const bytes = Uint8Array.from(atob("{picture}"), it => it.charCodeAt(0))
          const bitmap = await createImageBitmap(new Blob([bytes]))
          const pen = new OffscreenCanvas(bitmap.width, bitmap.height).getContext("2d")
          pen.drawImage(bitmap, 0, 0)
          const {{ data }} = pen.getImageData(0, 0, bitmap.width, bitmap.height)
          return [bitmap.width, btoa(Array.from(data, it => String.fromCharCode(it)).join(""))]
        }})()""")
        colors = base64.b64decode(colors)

        def color_at(x, y):
            start = 4 * (int(y) * width + int(x))
            return tuple(colors[start:start + 3])

        return color_at

    def wait_for(self, selector):
        deadline = time.monotonic() + 60
        while not self.texts(selector):
            assert time.monotonic() < deadline, f"{selector} never came"
            time.sleep(0.05)

    def visit(self):
        """Opens the poster, with nothing saved."""
        self.send("Page.navigate", url="about:blank")
        self.send("Storage.clearDataForOrigin", origin=self.address, storageTypes="all")
        self.send("Page.navigate", url=self.address)
        self.wait_for(".poster")

    def resize(self, width, height):
        self.send(
            "Emulation.setDeviceMetricsOverride",
            width=width, height=height, deviceScaleFactor=1, mobile=False,
        )

    def set_default_font(self, pixels):
        self.send("Page.setFontSizes", fontSizes={"standard": pixels})

    def click(self, label):
        """Clicks the one button whose words include the label."""
        has_label = f"(it.ariaLabel ?? it.textContent).includes({json.dumps(label)})"
        assert self.each("button", has_label).count(True) == 1, f"no one button says {label}"
        self.each("button", f"{has_label} && it.click()")

    def key_down(self, key, code, **more):
        """`key` is what the key types, and `code` is its place on a US keyboard."""
        self.send("Input.dispatchKeyEvent", type="keyDown", key=key, code=code, **more)

    def key_up(self, key, code):
        self.send("Input.dispatchKeyEvent", type="keyUp", key=key, code=code)

    def wait(self, seconds):
        self.run(f"runFrames({round(seconds * 10)})")

    def walk(self, seconds):
        self.key_down("ArrowRight", "ArrowRight")
        self.wait(seconds)
        self.key_up("ArrowRight", "ArrowRight")

    def walk_to_paper(self):
        self.walk(90)
        self.wait_for(".paper")
        self.finish_animations()

    def finish_animations(self):
        self.run("document.getAnimations().forEach(it => it.finish())")


def contrast(one, other):
    """WCAG's ratio between two colors, from 1 to 21. Each is red, green and blue, up to 255."""

    def luminance(color):
        shares = (it / 255 for it in color[:3])
        linear = (it / 12.92 if it <= 0.04045 else ((it + 0.055) / 1.055) ** 2.4 for it in shares)
        return sum(weight * it for weight, it in zip((0.2126, 0.7152, 0.0722), linear))

    darker, lighter = sorted((luminance(one), luminance(other)))
    return (lighter + 0.05) / (darker + 0.05)


class QuietFiles(http.server.SimpleHTTPRequestHandler):
    def log_message(self, *_):
        pass


@contextlib.contextmanager
def open_tab():
    """Serves the site that SITE names, and opens its poster in a new browser."""
    files = functools.partial(QuietFiles, directory=os.environ["SITE"])
    server = http.server.ThreadingHTTPServer(("127.0.0.1", 0), files)
    threading.Thread(target=server.serve_forever, daemon=True).start()
    (their_commands, commands), (replies, their_replies) = os.pipe(), os.pipe()

    def hand_over_pipes():
        # Chromium wants them as 3 and 4, where either may be already.
        ends = [fcntl.fcntl(end, fcntl.F_DUPFD, 5) for end in (their_commands, their_replies)]
        os.dup2(ends[0], 3)
        os.dup2(ends[1], 4)

    program = os.environ.get("CHROME_PATH") or shutil.which("chromium")
    assert program, "this needs chromium on the PATH, or CHROME_PATH"
    with tempfile.TemporaryDirectory(ignore_cleanup_errors=True) as profile:
        flags = ["--headless", "--remote-debugging-pipe", f"--user-data-dir={profile}"]
        flags += ["--mute-audio", "--disable-background-networking"]
        if os.geteuid() == 0:
            flags.append("--no-sandbox")  # Chromium won't start as root without it.
        browser = subprocess.Popen(
            [program, *flags],
            preexec_fn=hand_over_pipes, close_fds=False,
            stdout=subprocess.DEVNULL, stderr=subprocess.DEVNULL,
        )
        os.close(their_commands)
        os.close(their_replies)
        try:
            with open(commands, "wb") as writer, open(replies, "rb") as reader:
                tab = Tab(writer, reader, f"http://127.0.0.1:{server.server_port}")
                tab.resize(1280, 800)
                tab.visit()
                yield tab
        finally:
            browser.terminate()
            browser.wait()
            server.shutdown()

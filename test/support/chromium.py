"""Drives the built page in Chromium, for checks that a page test has no steps for."""
import base64
import contextlib
import functools
import http.server
import json
import os
import shutil
import subprocess
import tempfile
import threading

SAVE_KEY = "somebody-has-to-watch"


class QuietFiles(http.server.SimpleHTTPRequestHandler):
    def log_message(self, *_):
        pass


@contextlib.contextmanager
def open_tab():
    """Serves the site in $SITE, and gives a blank tab in a browser of its own."""
    files = functools.partial(QuietFiles, directory=os.environ["SITE"])
    chromium = os.environ.get("CHROME_PATH") or shutil.which("chromium") or "google-chrome"
    with (
        http.server.ThreadingHTTPServer(("127.0.0.1", 0), files) as server,
        tempfile.TemporaryDirectory(ignore_cleanup_errors=True) as profile,
    ):
        threading.Thread(target=server.serve_forever, daemon=True).start()
        flags = ["--headless", "--remote-debugging-pipe", "--hide-scrollbars", "--disable-gpu"]

        # Chromium won't start as root with its sandbox on.
        if os.geteuid() == 0:
            flags.append("--no-sandbox")

        # It reads commands from descriptor 3, and answers on 4.
        browser = subprocess.Popen(
            ["sh", "-c", 'exec "$@" 3<&0 4>&1 >/dev/null 2>&1', "sh", chromium, *flags]
            + [f"--user-data-dir={profile}"],
            stdin=subprocess.PIPE,
            stdout=subprocess.PIPE,
        )
        try:
            yield Tab(browser, f"http://127.0.0.1:{server.server_port}/")
        finally:
            browser.terminate()
            browser.wait()
            server.shutdown()


class Tab:
    def __init__(self, browser, address):
        self.browser, self.address = browser, address
        self.unread, self.last_id, self.session = b"", 0, {}
        target = self.send("Target.createTarget", url="about:blank")
        self.session = self.send("Target.attachToTarget", **target, flatten=True)
        self.send("Page.enable")
        self.resize(1280, 800)

    def receive(self):
        while b"\0" not in self.unread:
            more = self.browser.stdout.read1()
            assert more, "Chromium has gone, or didn't start"
            self.unread += more
        message, self.unread = self.unread.split(b"\0", 1)
        return json.loads(message)

    def send(self, method, **params):
        self.last_id += 1
        command = {"id": self.last_id, "method": method, "params": params, **self.session}
        self.browser.stdin.write(json.dumps(command).encode() + b"\0")
        self.browser.stdin.flush()
        while (answer := self.receive()).get("id") != self.last_id:
            pass
        assert "error" not in answer, f"{method}: {answer['error']}"
        return answer["result"]

    def run(self, function, *arguments):
        """Calls a JavaScript function in the page, and gives what it returns."""
        call = f"({function})(...{json.dumps(arguments)})"
        answer = self.send("Runtime.evaluate", expression=call, awaitPromise=True, returnByValue=True)
        assert "exceptionDetails" not in answer, f"{call}: {answer['result'].get('description')}"
        return answer["result"].get("value")

    def add_script(self, source):
        """Has each page that's opened from now on run this first."""
        self.send("Page.addScriptToEvaluateOnNewDocument", source=source)

    def resize(self, width, height):
        size = {"width": width, "height": height, "deviceScaleFactor": 2, "mobile": False}
        self.send("Emulation.setDeviceMetricsOverride", **size)

    def fit_to_page(self, width):
        """Makes the window just as tall as the page, so that a picture has all of it."""
        self.resize(width, self.run("() => innerHeight"))
        self.resize(width, self.run("() => document.querySelector('main').offsetHeight"))

    def set_theme(self, scheme, is_forced):
        features = {
            "prefers-color-scheme": scheme,
            "forced-colors": "active" if is_forced else "none",
            "prefers-reduced-motion": "reduce",
        }
        media = [{"name": name, "value": value} for name, value in features.items()]
        self.send("Emulation.setEmulatedMedia", features=media)

    def open(self, game=None):
        """Opens the page, with this game saved if one is given."""
        if game:
            self.run("(key, text) => localStorage.setItem(key, text)", SAVE_KEY, json.dumps(game))
        self.send("Page.navigate", url=self.address)
        while self.receive().get("method") != "Page.loadEventFired":
            pass
        self.run("""async () => {
          while (!document.querySelector('main')) await new Promise(requestAnimationFrame)
        }""")

    def open_new_family(self):
        self.open()
        self.click("Start a new family")
        self.click("Start over")

    def saved_game(self):
        return json.loads(self.run("key => localStorage.getItem(key)", SAVE_KEY))

    def click(self, label):
        self.use(label, "control => control.click()")

    def set(self, label, value):
        """Sets a select or a slider."""
        self.use(label, f"""control => {{
          control.value = {json.dumps(value)}
          control.dispatchEvent(new Event('input', {{bubbles: true}}))
          control.dispatchEvent(new Event('change', {{bubbles: true}}))
        }}""")

    def use(self, label, step):
        self.run(f"""async label => {{
          const controls = [...document.querySelectorAll('button, select, input')];
          ({step})(controls.find(control => (control.ariaLabel ?? control.textContent) == label))
          await new Promise(requestAnimationFrame)
        }}""", label)

    def boxes(self, selector):
        return self.run("""selector => [...document.querySelectorAll(selector)]
          .map(element => element.getBoundingClientRect().toJSON())""", selector)

    def photograph(self):
        """Takes a picture of the window. Gives a function from a box to the (red, green, blue) of
        each pixel in it, which works until the next page is opened."""
        png = self.send("Page.captureScreenshot", optimizeForSpeed=True)["data"]
        photo = self.run("""async png => {
          const image = await createImageBitmap(new Blob([Uint8Array.fromBase64(png)]))
          return (window.photos ??= []).push(image) - 1
        }""", png)

        def pixels(box):
            rgba = base64.b64decode(self.run("""(photo, sides) => {
              const [x, y, width, height] = sides.map(side => Math.ceil(side * devicePixelRatio))
              const pen = new OffscreenCanvas(width, height).getContext('2d')
              pen.drawImage(photos[photo], -x, -y)
              return new Uint8Array(pen.getImageData(0, 0, width, height).data).toBase64()
            }""", photo, [box["x"], box["y"], box["width"], box["height"]]))
            return list(zip(rgba[0::4], rgba[1::4], rgba[2::4]))

        return pixels

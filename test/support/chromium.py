"""Opens the built site in Chromium, and drives it by the DevTools protocol."""
import contextlib
import http.server
import json
import os
import pathlib
import shutil
import subprocess
import sys
import tempfile
import threading
import time

SUPPORT = pathlib.Path(__file__).parent

# For each match, the shares of its pixels in the screenshot that are light and that are dark.
SHADES = """async (png, selector) => {
  const bytes = Uint8Array.from(atob(png), (letter) => letter.charCodeAt(0));
  const screenshot = await createImageBitmap(new Blob([bytes]));
  const pen = new OffscreenCanvas(screenshot.width, screenshot.height).getContext("2d");
  pen.drawImage(screenshot, 0, 0);
  return [...document.querySelectorAll(selector)].map((element) => {
    const { x, y, width, height } = element.getBoundingClientRect();
    const greens = pen.getImageData(x, y, width, height).data.filter((_, at) => at % 4 === 1);
    const share = (isCounted) => greens.filter(isCounted).length / greens.length;
    return [share((green) => green > 192), share((green) => green < 64)];
  });
}"""

HAS_SETTLED = """(selector) =>
  document.querySelector(selector) !== null && document.getAnimations().length === 0"""


class Site(http.server.SimpleHTTPRequestHandler):
    def __init__(self, *arguments):
        super().__init__(*arguments, directory=os.environ["SITE"])

    def log_message(self, *_):
        pass


class Tab:
    def __init__(self, browser):
        self.browser, self.unread, self.last_id, self.session = browser, b"", 0, {}
        target = self.send("Target.createTarget", url="about:blank")
        self.session = self.send("Target.attachToTarget", flatten=True, **target)

    def send(self, method, **params):
        self.last_id += 1
        request = {"id": self.last_id, "method": method, "params": params, **self.session}
        self.browser.stdin.write(json.dumps(request).encode() + b"\0")
        self.browser.stdin.flush()
        while (reply := self.next_message()).get("id") != self.last_id:
            pass
        assert "result" in reply, reply
        return reply["result"]

    def next_message(self):
        while b"\0" not in self.unread:
            more = self.browser.stdout.read1()
            assert more, "Chromium has stopped"
            self.unread += more
        message, self.unread = self.unread.split(b"\0", 1)
        return json.loads(message)

    def run(self, function, *values):
        call = f"({function})(...{json.dumps(values)})"
        reply = self.send("Runtime.evaluate", expression=call, awaitPromise=True, returnByValue=True)
        assert "exceptionDetails" not in reply, reply
        return reply["result"].get("value")

    def run_until(self, milliseconds):
        """Runs the page up to this time from its opening. It needs clock.js."""
        self.run("clock.runUntil", milliseconds)

    def resize(self, width, height, pixel_ratio=1):
        self.send(
            "Emulation.setDeviceMetricsOverride",
            width=width, height=height, deviceScaleFactor=pixel_ratio, mobile=False,
        )

    def click(self, selector):
        self.run("(selector) => document.querySelector(selector).click()", selector)

    def text_of(self, selector):
        return self.run("(it) => document.querySelector(it).textContent", selector)

    def box_of(self, selector):
        return self.run("(it) => document.querySelector(it).getBoundingClientRect().toJSON()", selector)

    def wait_until(self, condition, what):
        deadline = time.monotonic() + 60
        while not condition():
            assert time.monotonic() < deadline, f"gave up waiting until {what}"
            time.sleep(0.1)

    def wait_for(self, selector):
        self.wait_until(lambda: self.run(HAS_SETTLED, selector), f"{selector} appears")

    def shades_of(self, selector):
        return self.run(SHADES, self.send("Page.captureScreenshot")["data"], selector)


@contextlib.contextmanager
def open_site(width, height, preload=(), flags=()):
    """`preload` names scripts in this folder to run before the page's own, and `flags` are for
    Chromium."""
    program = os.environ.get("CHROME_PATH") or shutil.which("chromium")
    if not program:
        pathlib.Path(os.environ["SKIP_FILE"]).write_text("Chromium wasn't found. Set CHROME_PATH.")
        sys.exit()

    server = http.server.ThreadingHTTPServer(("127.0.0.1", 0), Site)
    threading.Thread(target=server.serve_forever, daemon=True).start()
    with tempfile.TemporaryDirectory(ignore_cleanup_errors=True) as profile:
        # Chromium takes its commands on descriptor 3, and replies on 4.
        command = ["sh", "-c", 'exec "$@" 3<&0 4>&1 >/dev/null 2>&1', "sh", program, "--headless"]
        command += ["--remote-debugging-pipe", "--disable-background-networking"]
        command += [f"--window-size={width},{height}", f"--user-data-dir={profile}", *flags]

        # Its sandbox doesn't work in most containers, and it opens only our own page.
        command += ["--no-sandbox"]
        with subprocess.Popen(command, stdin=subprocess.PIPE, stdout=subprocess.PIPE) as browser:
            try:
                tab = Tab(browser)
                tab.send("Page.enable")
                source = "".join((SUPPORT / name).read_text() for name in preload)
                tab.send("Page.addScriptToEvaluateOnNewDocument", source=source)
                tab.send("Page.navigate", url=f"http://127.0.0.1:{server.server_port}/")
                yield tab
            finally:
                browser.terminate()

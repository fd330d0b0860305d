"""Opens the built site in Chromium, with display settings that Stet's page tests can't turn on."""
import base64
import contextlib
import functools
import http.server
import json
import os
import subprocess
import tempfile
import threading
import time

# The browser decodes its own PNG, and gives a byte for each pixel's brightness.
DECODE = """async png => {
  const bytes = Uint8Array.from(atob(png), letter => letter.charCodeAt(0));
  const picture = await createImageBitmap(new Blob([bytes]));
  const pen = new OffscreenCanvas(picture.width, picture.height).getContext("2d");
  pen.drawImage(picture, 0, 0);
  const { data } = pen.getImageData(0, 0, picture.width, picture.height);
  let grays = "";
  for (let at = 0; at < data.length; at += 4) {
    grays += String.fromCharCode(0.299 * data[at] + 0.587 * data[at + 1] + 0.114 * data[at + 2]);
  }
  return [picture.width, btoa(grays)];
}"""


class Tab:
    """Talks the DevTools protocol, over a pipe."""

    def __init__(self, browser, address):
        self.browser, self.address = browser, address
        self.sent, self.unread, self.session = 0, b"", {}
        target = self.send("Target.createTarget", url="about:blank")
        self.session = self.send("Target.attachToTarget", flatten=True, **target)

    def send(self, method, **params):
        self.sent += 1
        request = {"id": self.sent, "method": method, "params": params, **self.session}
        self.browser.stdin.write(json.dumps(request).encode() + b"\0")
        self.browser.stdin.flush()
        while True:
            while b"\0" not in self.unread:
                more = self.browser.stdout.read1(1 << 20)
                assert more, "Chromium has gone"
                self.unread += more
            message, self.unread = self.unread.split(b"\0", 1)
            reply = json.loads(message)
            if reply.get("id") == self.sent:
                assert "error" not in reply, reply
                return reply["result"]

    def run(self, script):
        reply = self.send(
            "Runtime.evaluate", expression=script, returnByValue=True, awaitPromise=True
        )
        assert "exceptionDetails" not in reply, reply
        return reply["result"].get("value")

    def visit(self, query):
        self.send("Page.navigate", url=self.address + query)
        deadline = time.monotonic() + 60
        while not self.run("document.querySelector('.face') != null"):
            assert time.monotonic() < deadline, "the page didn't load"
            time.sleep(0.1)

    def press(self, key):
        for kind in ["keyDown", "keyUp"]:
            self.send("Input.dispatchKeyEvent", type=kind, key=key)

    def settle(self):
        for _ in range(3):
            self.run("new Promise(requestAnimationFrame)")

    def boxes(self, selector):
        """Gives each match's left, top, right and bottom, in whole pixels."""
        self.settle()
        found = self.run(f"""[...document.querySelectorAll({json.dumps(selector)})]
            .map(it => it.getBoundingClientRect())
            .map(box => [box.left, box.top, box.right, box.bottom].map(Math.round))""")
        return [tuple(box) for box in found]

    def picture(self):
        """Gives a function from a pixel's x and y to its brightness, from 0 to 255."""
        self.settle()
        png = self.send("Page.captureScreenshot")["data"]
        width, text = self.run(f"({DECODE})({json.dumps(png)})")
        grays = base64.b64decode(text)
        return lambda x, y: grays[y * width + x]


class QuietFiles(http.server.SimpleHTTPRequestHandler):
    def log_message(self, *_):
        pass


@contextlib.contextmanager
def open_tab():
    files = functools.partial(QuietFiles, directory=os.environ["SITE"])
    server = http.server.ThreadingHTTPServer(("127.0.0.1", 0), files)
    threading.Thread(target=server.serve_forever, daemon=True).start()
    with tempfile.TemporaryDirectory(ignore_cleanup_errors=True) as profile:
        command = [os.environ.get("CHROME_PATH", "chromium"), "--headless"]
        command += ["--remote-debugging-pipe", f"--user-data-dir={profile}"]
        if os.environ.get("STET_NO_BROWSER_SANDBOX") or os.getuid() == 0:
            command.append("--no-sandbox")

        # Chromium reads file 3 and writes file 4, and ends when they're closed.
        shell = ["sh", "-c", 'exec "$@" 3<&0 4>&1 </dev/null >/dev/null 2>&1', "sh"]
        pipe = subprocess.PIPE
        with subprocess.Popen(shell + command, stdin=pipe, stdout=pipe) as browser:
            yield Tab(browser, f"http://127.0.0.1:{server.server_port}/")

"""Serves a built site, and drives Chromium through its DevTools pipe."""
import contextlib
import functools
import http.server
import json
import os
import shutil
import subprocess
import tempfile
import threading
import time


def find():
    return os.environ.get("CHROME_PATH") or os.environ.get("CHROME") or shutil.which("chromium")


class QuietHandler(http.server.SimpleHTTPRequestHandler):
    def log_message(self, *_):
        pass


class Tab:
    def __init__(self, process, origin):
        self.process, self.origin = process, origin
        self.last_id, self.unread, self.session = 0, b"", {}
        target = self.send("Target.createTarget", url="about:blank")
        self.session = self.send("Target.attachToTarget", flatten=True, **target)
        self.send("Page.enable")

    def send(self, method, **params):
        self.last_id += 1
        request = {"id": self.last_id, "method": method, "params": params, **self.session}
        self.process.stdin.write(json.dumps(request).encode() + b"\0")
        self.process.stdin.flush()
        while True:
            while b"\0" not in self.unread:
                more = self.process.stdout.read1()
                assert more, "Chromium has stopped"
                self.unread += more
            message, self.unread = self.unread.split(b"\0", 1)
            reply = json.loads(message)
            if reply.get("id") == self.last_id:
                assert "error" not in reply, reply
                return reply["result"]

    def run(self, code):
        reply = self.send("Runtime.evaluate", expression=code, awaitPromise=True, returnByValue=True)
        assert "exceptionDetails" not in reply, reply
        return reply["result"].get("value")

    def settle(self):
        self.run("new Promise(done => requestAnimationFrame(() => requestAnimationFrame(done)))")

    def visit(self, address):
        self.send("Page.navigate", url=self.origin + address)
        deadline = time.monotonic() + 60
        while not self.run("!!document.querySelector('.board')"):
            assert time.monotonic() < deadline, f"{address} didn't open"
            time.sleep(0.05)
        self.settle()

    def resize(self, width, height, pixel_ratio):
        self.send("Emulation.setDeviceMetricsOverride", width=width, height=height,
                  deviceScaleFactor=pixel_ratio, mobile=False)

    def set_media(self, features):
        self.send("Emulation.setEmulatedMedia",
                  features=[{"name": name, "value": value} for name, value in features.items()])

    def click(self, label):
        time.sleep(0.6)  # Any sooner, and the page could drop it as half of a double click.
        box = self.run(f"""[...document.querySelectorAll("button")]
          .find(it => it.checkVisibility() && (it.ariaLabel ?? it.textContent) == {json.dumps(label)})
          ?.getBoundingClientRect().toJSON()""")
        assert box, f"there's no button {label!r} in {self.run('document.body.innerText')!r}"
        x, y = box["x"] + box["width"] / 2, box["y"] + box["height"] / 2
        for kind in ["mousePressed", "mouseReleased"]:
            self.send("Input.dispatchMouseEvent", type=kind, x=x, y=y, button="left", clickCount=1)
        self.settle()

    def press(self, key):
        for kind in ["keyDown", "keyUp"]:
            self.send("Input.dispatchKeyEvent", type=kind, key=key)
        self.settle()

    def screenshot(self):
        """A PNG, in base64."""
        return self.send("Page.captureScreenshot")["data"]


@contextlib.contextmanager
def open_tab(site):
    """A tab in a new browser, which has nothing saved."""
    handler = functools.partial(QuietHandler, directory=site)
    with http.server.ThreadingHTTPServer(("127.0.0.1", 0), handler) as server, \
            tempfile.TemporaryDirectory(ignore_cleanup_errors=True) as profile:
        threading.Thread(target=server.serve_forever, daemon=True).start()
        flags = ["--headless", "--remote-debugging-pipe", f"--user-data-dir={profile}"]
        if os.geteuid() == 0:
            flags.append("--no-sandbox")  # Chromium won't start as root without this.

        # Chromium reads its commands from descriptor 3, and answers on 4.
        command = ["sh", "-c", 'exec "$@" 3<&0 4>&1 >/dev/null 2>&1', "sh", find(), *flags]
        with subprocess.Popen(command, stdin=subprocess.PIPE, stdout=subprocess.PIPE) as process:
            try:
                yield Tab(process, f"http://127.0.0.1:{server.server_port}")
            finally:
                process.terminate()
                server.shutdown()

"""Drives the built page in Chromium, for the settings that test_tabs doesn't have."""
import base64
import contextlib
import fcntl
import functools
import http.server
import json
import os
import select
import shutil
import subprocess
import tempfile
import threading
import time


class QuietFiles(http.server.SimpleHTTPRequestHandler):
    def log_message(self, *_):
        pass


class Browser:
    """Speaks the DevTools protocol, which Chromium reads from file 3 and writes to file 4."""

    def __init__(self, profile, address):
        self.address, self.calls, self.received = address, 0, b""
        (its_input, self.output), (self.input, its_output) = os.pipe(), os.pipe()
        its_ends = [fcntl.fcntl(end, fcntl.F_DUPFD, 10) for end in (its_input, its_output)]
        flags = ["--headless", "--remote-debugging-pipe", f"--user-data-dir={profile}"]
        flags += ["--disable-background-networking", "--hide-scrollbars"]
        if os.environ.get("STET_NO_BROWSER_SANDBOX"):
            flags.append("--no-sandbox")
        self.process = subprocess.Popen(
            [shutil.which("chromium"), *flags],
            preexec_fn=lambda: (os.dup2(its_ends[0], 3), os.dup2(its_ends[1], 4)),
            close_fds=False,
            stdout=subprocess.DEVNULL,
            stderr=subprocess.DEVNULL,
        )
        for end in (its_input, its_output, *its_ends):
            os.close(end)

    def call(self, method, session=None, **params):
        self.calls += 1
        message = {"id": self.calls, "method": method, "params": params}
        if session:
            message["sessionId"] = session
        os.write(self.output, json.dumps(message).encode() + b"\0")
        while True:
            while b"\0" not in self.received:
                assert select.select([self.input], [], [], 60)[0], f"no reply to {method}"
                more = os.read(self.input, 1 << 20)
                assert more, "Chromium has stopped"
                self.received += more
            text, self.received = self.received.split(b"\0", 1)
            reply = json.loads(text)
            if reply.get("id") == self.calls:
                assert "error" not in reply, (method, reply["error"])
                return reply["result"]


@contextlib.contextmanager
def open_browser():
    files = functools.partial(QuietFiles, directory=os.environ["SITE"])
    server = http.server.ThreadingHTTPServer(("127.0.0.1", 0), files)
    with tempfile.TemporaryDirectory(ignore_cleanup_errors=True) as profile:
        browser = Browser(profile, f"http://127.0.0.1:{server.server_port}/")
        threading.Thread(target=server.serve_forever, daemon=True).start()
        try:
            yield browser
        finally:
            browser.process.terminate()
            browser.process.wait()


class Tab:
    def __init__(self, browser, width=1280, height=800, font_size=16, theme="light", forced=False):
        self.browser = browser
        self.target = browser.call("Target.createTarget", url="about:blank")["targetId"]
        attached = browser.call("Target.attachToTarget", targetId=self.target, flatten=True)
        self.call = functools.partial(browser.call, session=attached["sessionId"])
        self.call(
            "Emulation.setDeviceMetricsOverride",
            width=width, height=height, deviceScaleFactor=1, mobile=False,
        )
        self.call("Page.setFontSizes", fontSizes={"standard": font_size})
        features = {
            "prefers-color-scheme": theme,
            "forced-colors": "active" if forced else "none",
            "prefers-reduced-motion": "reduce",
        }
        self.call(
            "Emulation.setEmulatedMedia",
            features=[{"name": name, "value": value} for name, value in features.items()],
        )

    def run(self, script):
        reply = self.call(
            "Runtime.evaluate", expression=script, returnByValue=True, awaitPromise=True
        )
        assert "exceptionDetails" not in reply, (script, reply["exceptionDetails"])
        return reply["result"].get("value")

    def wait_until(self, condition):
        deadline = time.monotonic() + 30
        while not self.run(f"Boolean({condition})"):
            assert time.monotonic() < deadline, f"it never happened that {condition}"
            time.sleep(0.02)

    def visit(self, path=""):
        self.run("window.isOld = true")
        self.call("Page.navigate", url=self.browser.address + path)
        self.wait_until("!window.isOld && document.readyState == 'complete'")

    def stop_clock(self):
        """No wait of over half a second ends, in the pages that are opened from now on."""
        self.call("Page.enable")
        self.call(
            "Page.addScriptToEvaluateOnNewDocument",
            source="{ const start = setTimeout;"
            " setTimeout = (run, ms, ...rest) => ms > 500 ? 0 : start(run, ms, ...rest) }",
        )

    def open_with(self, **saved):
        """Opens the page with just these texts in its storage."""
        self.call("Page.bringToFront")  # A tab that's behind another draws nothing.
        self.visit("icon.svg")
        self.run(f"localStorage.clear(); Object.assign(localStorage, {json.dumps(saved)}); 0")
        self.visit()
        self.wait_for("Carry the Pattern Across")

    def wait_for(self, words):
        self.wait_until(f"document.body?.innerText.includes({json.dumps(words)})")
        self.run("new Promise(drawn => requestAnimationFrame(() => setTimeout(drawn)))")

    def click(self, label, then):
        """Presses the first button that has these words, and waits for the page to say those."""
        self.run(
            "[...document.querySelectorAll('button')]"
            f".find(button => button.innerText.includes({json.dumps(label)})).click()"
        )
        self.wait_for(then)

    def boxes(self, selector):
        """Where each match is on the page."""
        return self.run(
            f"[...document.querySelectorAll({json.dumps(selector)})]"
            ".map(it => it.getBoundingClientRect())"
            ".map(({x, y, width, height}) => ({x: x + scrollX, y: y + scrollY, width, height}))"
        )

    def picture(self, **clip):
        """A PNG of the part of the page at x, y, width and height, which has to be in sight."""
        reply = self.call("Page.captureScreenshot", clip={**clip, "scale": 1})
        return base64.b64decode(reply["data"])

    def close(self):
        self.browser.call("Target.closeTarget", targetId=self.target)

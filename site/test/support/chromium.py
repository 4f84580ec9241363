"""Drives one tab of a headless Chromium, by the DevTools protocol over a pipe."""
import contextlib
import itertools
import json
import os
import pathlib
import shutil
import subprocess
import tempfile
import time


class Tab:
    def __init__(self, browser, folder):
        self.folder = folder
        self.browser, self.ids, self.unread, self.session = browser, itertools.count(), b"", {}
        target = self.call("Target.createTarget", url="about:blank")
        self.session = self.call("Target.attachToTarget", flatten=True, **target)
        self.call("Page.enable")

    def send(self, method, **params):
        message = {"id": next(self.ids), "method": method, "params": params, **self.session}
        self.browser.stdin.write(json.dumps(message).encode() + b"\0")
        self.browser.stdin.flush()
        return message["id"]

    def wait_for(self, key, value):
        while True:
            while b"\0" not in self.unread:
                more = self.browser.stdout.read1()
                assert more, "Chromium has stopped"
                self.unread += more
            text, self.unread = self.unread.split(b"\0", 1)
            message = json.loads(text)
            assert "error" not in message, message
            if message.get(key) == value:
                return message

    def call(self, method, **params):
        return self.wait_for("id", self.send(method, **params))["result"]

    def visit(self, url):
        self.send("Page.navigate", url=url)
        self.wait_for("method", "Page.loadEventFired")

    def run(self, function, *arguments):
        """Calls a JavaScript function in the page, and waits for its result."""
        call = f"({function})(...{json.dumps(arguments)})"
        reply = self.call("Runtime.evaluate", expression=call, awaitPromise=True,
                          returnByValue=True, userGesture=True)
        assert "exceptionDetails" not in reply, reply
        return reply["result"].get("value")

    def screenshot(self):
        return self.call("Page.captureScreenshot")["data"]

    def resize(self, width, height, pixel_ratio=1):
        self.call("Emulation.setDeviceMetricsOverride", width=width, height=height,
                  deviceScaleFactor=pixel_ratio, mobile=False)

    def set_media(self, features):
        """Answers media queries with these features, in place of any that were set before."""
        self.call("Emulation.setEmulatedMedia",
                  features=[{"name": name, "value": value} for name, value in features.items()])

    def download(self, steps):
        """Takes steps that save an SVG file, and returns its path."""
        downloads = pathlib.Path(tempfile.mkdtemp(dir=self.folder))
        self.call("Browser.setDownloadBehavior", behavior="allow", downloadPath=str(downloads))
        steps()
        while not (files := list(downloads.glob("*.svg"))):
            time.sleep(0.05)
        return files[0]


def command(profile):
    names = [os.environ.get("CHROME"), os.environ.get("CHROME_PATH"),
             "chromium", "chromium-browser", "google-chrome"]
    program = next((name for name in names if name and shutil.which(name)), None)
    assert program, "Put Chromium on PATH, or set CHROME_PATH."
    flags = ["--headless", "--remote-debugging-pipe", f"--user-data-dir={profile}",
             "--disable-background-networking", "--disable-lcd-text", "--hide-scrollbars"]
    if os.environ.get("STET_NO_BROWSER_SANDBOX") == "1":  # `stet test` goes by this too.
        flags.append("--no-sandbox")

    # Chromium talks on descriptors 3 and 4.
    return ["sh", "-c", 'exec "$@" 3<&0 4>&1 </dev/null >/dev/null 2>&1', "sh", program, *flags]


@contextlib.contextmanager
def open_tab():
    """Starts a Chromium that has stored nothing yet."""
    with tempfile.TemporaryDirectory(ignore_cleanup_errors=True) as folder:
        with subprocess.Popen(command(f"{folder}/profile"),
                              stdin=subprocess.PIPE, stdout=subprocess.PIPE) as browser:
            yield Tab(browser, folder)  # It exits when the pipe is closed.

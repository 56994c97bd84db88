"""Drives a Chromium through its DevTools pipe, for the scripts in this folder."""
import contextlib
import http.server
import json
import os
import shutil
import signal
import subprocess
import sys
import tempfile
import threading
import time

CHROMIUM = os.environ.get("CHROME_PATH") or os.environ.get("CHROME") or shutil.which("chromium")

# Clicks, and waits for the page to answer. Asking for its height has it laid out too.
PRESS = """async selector => {
  document.querySelector(selector).click();
  await new Promise(done => setTimeout(done));
  return document.body.offsetHeight > 0;
}"""


class Site(http.server.SimpleHTTPRequestHandler):
    def __init__(self, *arguments):
        super().__init__(*arguments, directory=os.environ["SITE"])

    def log_message(self, *_):
        pass


class Tab:
    """The one tab of a browser of its own, showing the page."""

    def __init__(self, profile):
        # Chromium reads its commands from descriptor 3, and answers on 4.
        self.browser = subprocess.Popen(
            ["sh", "-c", 'exec "$@" 3<&0 4>&1 </dev/null >/dev/null 2>&1', "sh", CHROMIUM]
            + ["--headless", "--no-sandbox", "--disable-background-networking"]
            + ["--remote-debugging-pipe", f"--user-data-dir={profile}", "about:blank"],
            stdin=subprocess.PIPE,
            stdout=subprocess.PIPE,
            start_new_session=True,
        )
        self.session = {}

    def open(self, address):
        target = self.send("Target.createTarget", url="about:blank")
        self.session = self.send("Target.attachToTarget", flatten=True, **target)
        self.resize(1400, 950)
        self.send("Page.navigate", url=address)
        self.wait_for(".clerk")

    def kill_browser(self):
        if self.browser.returncode is None:
            os.killpg(self.browser.pid, signal.SIGKILL)
            self.browser.wait()

    def send(self, method, **params):
        request = {"id": 1, "method": method, "params": params, **self.session}
        self.browser.stdin.write(json.dumps(request).encode() + b"\0")
        self.browser.stdin.flush()
        while True:
            message = json.loads(bytes(iter(lambda: self.browser.stdout.read(1)[0], 0)))
            if "id" in message:
                assert "result" in message, (method, message)
                return message["result"]

    def call(self, function, *arguments):
        """Calls a JavaScript function in the page, and fails if that throws."""
        expression = f"({function})(...{json.dumps(arguments)})"
        reply = self.send(
            "Runtime.evaluate", expression=expression, returnByValue=True, awaitPromise=True
        )
        assert "exceptionDetails" not in reply, (arguments, reply)
        return reply["result"].get("value")

    def expect(self, function, *arguments, returns):
        """Calls a JavaScript function until it returns what's wanted."""
        deadline = time.monotonic() + 20
        while (found := self.call(function, *arguments)) != returns:
            assert time.monotonic() < deadline, f"expected {returns}, but found {found} {arguments}"
            time.sleep(0.1)

    def count(self, selector):
        return self.call("selector => document.querySelectorAll(selector).length", selector)

    def wait_for(self, selector):
        self.expect("selector => document.querySelector(selector) != null", selector, returns=True)

    def press(self, *selectors):
        for selector in selectors:
            assert self.call(PRESS, selector), f"the page is blank after pressing {selector}"

    def type(self, selector, text):
        self.call("selector => document.querySelector(selector).select()", selector)
        self.send("Input.insertText", text=text)

    def resize(self, width, height):
        self.send(
            "Emulation.setDeviceMetricsOverride",
            width=width, height=height, deviceScaleFactor=1, mobile=False,
        )


def new_profile():
    """A folder for all that a browser saves."""
    return tempfile.TemporaryDirectory(ignore_cleanup_errors=True)


@contextlib.contextmanager
def open_sheet(address, profile, kind=Tab):
    """Shows whatever sheet this profile has saved."""
    tab = kind(profile)
    try:
        tab.open(address)
        yield tab
    finally:
        tab.kill_browser()


@contextlib.contextmanager
def new_sheet(address, kind=Tab):
    with new_profile() as profile, open_sheet(address, profile, kind) as tab:
        yield tab


def skip_without_chromium():
    if not CHROMIUM:
        with open(os.environ["SKIP_FILE"], "w") as reason:
            reason.write("Chromium wasn't found.")
        sys.exit()


def serve_site():
    server = http.server.ThreadingHTTPServer(("127.0.0.1", 0), Site)
    threading.Thread(target=server.serve_forever, daemon=True).start()
    return f"http://127.0.0.1:{server.server_port}/"

"""Drives a Chromium through its DevTools pipe, for the scripts in this folder."""
import contextlib
import http.server
import json
import os
import shutil
import signal
import subprocess
import sys
import tempfile
import threading
import time

CHROMIUM = os.environ.get("CHROME_PATH") or os.environ.get("CHROME") or shutil.which("chromium")


class Site(http.server.SimpleHTTPRequestHandler):
    def __init__(self, *arguments):
        super().__init__(*arguments, directory=os.environ["SITE"])

    def log_message(self, *_):
        pass


class Tab:
    def __init__(self, browser, address):
        self.browser = browser
        self.session = {}
        target = self.send("Target.createTarget", url=address)
        self.session = self.send("Target.attachToTarget", flatten=True, **target)
        self.expect('document.querySelector(".clerk") != null', True)

    def send(self, method, **params):
        request = {"id": 1, "method": method, "params": params, **self.session}
        self.browser.stdin.write(json.dumps(request).encode() + b"\0")
        self.browser.stdin.flush()
        while True:
            message = json.loads(bytes(iter(lambda: self.browser.stdout.read(1)[0], 0)))
            if "id" in message:
                return message.get("result", {})

    def evaluate(self, expression):
        reply = self.send(
            "Runtime.evaluate", expression=expression, returnByValue=True, awaitPromise=True
        )
        return reply.get("result", {}).get("value")

    def expect(self, expression, wanted):
        deadline = time.monotonic() + 20
        while (found := self.evaluate(expression)) != wanted:
            assert time.monotonic() < deadline, f"expected {wanted}, but found {found}"
            time.sleep(0.1)

    def call(self, function, *arguments):
        """Calls a JavaScript function in the page, and fails if that throws."""
        expression = f"({function})(...{json.dumps(arguments)})"
        reply = self.send(
            "Runtime.evaluate", expression=expression, returnByValue=True, awaitPromise=True
        )
        assert "result" in reply and "exceptionDetails" not in reply, (arguments, reply)
        return reply["result"].get("value")

    def press(self, *selectors):
        for selector in selectors:
            self.call(
                """selector => {
                  document.querySelector(selector).click();
                  return new Promise(done => setTimeout(done));
                }""",
                selector,
            )

    def type(self, selector, text):
        self.call("selector => document.querySelector(selector).select()", selector)
        self.send("Input.insertText", text=text)

    def resize(self, width, height):
        self.send(
            "Emulation.setDeviceMetricsOverride",
            width=width, height=height, deviceScaleFactor=1, mobile=False,
        )


@contextlib.contextmanager
def tab_that_is_killed(profile, address):
    # Chromium reads its commands from descriptor 3, and answers on 4.
    browser = subprocess.Popen(
        ["sh", "-c", 'exec "$@" 3<&0 4>&1 </dev/null >/dev/null 2>&1', "sh", CHROMIUM]
        + ["--headless", "--no-sandbox", "--disable-background-networking"]
        + ["--remote-debugging-pipe", f"--user-data-dir={profile}", "about:blank"],
        stdin=subprocess.PIPE,
        stdout=subprocess.PIPE,
        start_new_session=True,
    )
    try:
        yield Tab(browser, address)
    finally:
        os.killpg(browser.pid, signal.SIGKILL)
        browser.wait()


@contextlib.contextmanager
def new_sheet(address):
    with tempfile.TemporaryDirectory(ignore_cleanup_errors=True) as profile:
        with tab_that_is_killed(profile, address) as tab:
            tab.resize(1400, 950)
            yield tab


def skip_without_chromium():
    if not CHROMIUM:
        with open(os.environ["SKIP_FILE"], "w") as reason:
            reason.write("Chromium wasn't found.")
        sys.exit()


def serve_site():
    server = http.server.ThreadingHTTPServer(("127.0.0.1", 0), Site)
    threading.Thread(target=server.serve_forever, daemon=True).start()
    return f"http://127.0.0.1:{server.server_port}/"

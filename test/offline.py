#!/usr/bin/env python3
"""Opens the built site in Chromium as it would be opened in a flood.

It's visited once, the browser is closed, and the network goes. A page test can't show this, since it
has no service worker. Nor can it kill the browser, or use a plain static host, so those are tried
here too. `stet test --scripts` runs this, and sets SITE.
"""
import contextlib
import http.server
import json
import os
import select
import shutil
import signal
import socket
import subprocess
import tempfile
import threading
import time

SITE = os.path.abspath(os.environ["SITE"])
PATIENCE = 60  # Seconds to wait for anything.

# The browser keeps the page by its address, so every host below takes the same free port.
with socket.create_server(("127.0.0.1", 0)) as probe:
    PORT = probe.getsockname()[1]

# The page starts on an example that protects to 60 cm, and with 20 hours it reaches 80.
PROTECTED_TO = "document.querySelector('.verdict strong')?.textContent"


@contextlib.contextmanager
def host(folder, behavior="works"):
    """A plain static host that has the site in a folder. It "works", "fails" or "hangs"."""
    stopped = threading.Event()

    class Handler(http.server.SimpleHTTPRequestHandler):
        def do_GET(self):
            if behavior == "hangs":
                stopped.wait()
            elif behavior == "fails":
                self.send_error(503)
            elif self.path.startswith(folder):
                self.path = "/" + self.path[len(folder):]
                super().do_GET()
            else:
                self.send_error(404)

        def end_headers(self):
            # The browser's ordinary cache mustn't be what saves the page.
            self.send_header("Cache-Control", "no-store")
            super().end_headers()

        def log_message(self, *_):
            pass

    server = http.server.ThreadingHTTPServer(
        ("127.0.0.1", PORT), lambda *args: Handler(*args, directory=SITE)
    )
    threading.Thread(target=server.serve_forever, daemon=True).start()
    try:
        yield
    finally:
        stopped.set()
        server.shutdown()
        server.server_close()


def find_chromium():
    names = [os.environ.get("CHROME"), os.environ.get("CHROME_PATH")]
    names += ["chromium", "chromium-browser", "google-chrome", "chrome-headless-shell"]
    for name in filter(None, names):
        if path := shutil.which(name):
            return path
    raise SystemExit("Chromium wasn't found. Put it on PATH, or set CHROME_PATH.")


class Browser:
    """One run of Chromium, with one tab, which is driven by the DevTools protocol."""

    def __init__(self, profile):
        # Chromium takes commands on descriptor 3, and answers on 4. It loads only this site, so
        # it goes without its sandbox, which can't start in most containers.
        self.process = subprocess.Popen(
            ["sh", "-c", 'exec "$@" 3<&0 4>&1 </dev/null >/dev/null', "sh", find_chromium()]
            + ["--headless", "--no-sandbox", "--remote-debugging-pipe", "--no-proxy-server"]
            + ["--disable-background-networking", "--accept-lang=en", f"--user-data-dir={profile}"],
            stdin=subprocess.PIPE,
            stdout=subprocess.PIPE,
            stderr=subprocess.DEVNULL,
            bufsize=0,
            start_new_session=True,
        )
        self.unread, self.last_id, self.session = b"", 0, {}

    def __enter__(self):
        tab = self.call("Target.createTarget", url="about:blank")
        self.session = self.call("Target.attachToTarget", flatten=True, **tab)
        return self

    def __exit__(self, *_):
        if self.process.poll() is not None:
            return
        self.session = {}
        try:
            self.send("Browser.close")
            self.process.wait(PATIENCE)
        finally:
            self.process.kill()

    def kill(self):
        """Ends every process of this browser with no warning, as a flat battery does."""
        os.killpg(self.process.pid, signal.SIGKILL)
        self.process.wait(PATIENCE)

    def send(self, method, **params):
        self.last_id += 1
        message = {"id": self.last_id, "method": method, "params": params, **self.session}
        self.process.stdin.write(json.dumps(message).encode() + b"\0")

    def call(self, method, **params):
        self.send(method, **params)
        while True:
            while b"\0" not in self.unread:
                is_ready = select.select([self.process.stdout], [], [], PATIENCE)[0]
                more = is_ready and self.process.stdout.read(65536)
                assert more, f"Chromium didn't answer {method}"
                self.unread += more
            message, self.unread = self.unread.split(b"\0", 1)
            reply = json.loads(message)
            if reply.get("id") == self.last_id:
                return reply.get("result", {})

    def open(self, path):
        """Returns the browser's error, if the address couldn't be opened."""
        return self.call("Page.navigate", url=f"http://127.0.0.1:{PORT}{path}").get("errorText")

    def run(self, script):
        reply = self.call("Runtime.evaluate", expression=script, returnByValue=True)
        return reply.get("result", {}).get("value")

    def wait_for(self, script, wanted):
        deadline = time.monotonic() + PATIENCE
        while (got := self.run(script)) != wanted:
            assert time.monotonic() < deadline, f"{script} is {got!r}, and not {wanted!r}"
            time.sleep(0.05)

    def enter(self, label, text):
        field = f"""document.querySelector('input[aria-label="{label}"]')"""
        self.run(f"{field}.focus(); {field}.select()")
        self.call("Input.insertText", text=text)
        self.call("Input.dispatchKeyEvent", type="keyDown", key="Enter", text="\r")


def first_visit(profile, folder):
    with host(folder), Browser(profile) as browser:
        assert browser.open(folder) is None
        browser.wait_for("navigator.serviceWorker.controller?.state", "activated")
        browser.wait_for(PROTECTED_TO, "60 cm")
        browser.enter("Time left", "20")
        browser.wait_for(PROTECTED_TO, "80 cm")


def expect_working_page(browser, path):
    """The page opens with what was entered, and still works out a new plan."""
    error = browser.open(path)
    assert error is None, f"{path} didn't open: {error}"
    browser.wait_for(PROTECTED_TO, "80 cm")
    for hours, level in [("0", "0 cm"), ("20", "80 cm")]:
        browser.enter("Time left", hours)
        browser.wait_for(PROTECTED_TO, level)


def expect_both_languages(browser, folder):
    """Urdu is there, even if it was never opened while there was a network."""
    for language, level in [("ur", "80 سم"), ("en", "80 cm")]:
        browser.run(f"document.querySelector('a[lang={language}]').click()")
        browser.wait_for(PROTECTED_TO, level)

        # The choice is kept for the next visit to the site's own address.
        browser.open(folder)
        browser.wait_for(PROTECTED_TO, level)


def check(folder):
    with tempfile.TemporaryDirectory(ignore_cleanup_errors=True) as profile:
        # This shows that with no host, there's really nothing to answer.
        with Browser(profile) as browser:
            assert browser.open(folder) == "net::ERR_CONNECTION_REFUSED"

        first_visit(profile, folder)
        with Browser(profile) as browser:
            for address in ["", "index.html", "?from=sms#entries"]:
                expect_working_page(browser, folder + address)
            expect_both_languages(browser, folder)

        with host(folder), Browser(profile) as browser:
            expect_working_page(browser, folder)
            expect_both_languages(browser, folder)

        for behavior in ["fails", "hangs"]:
            with host(folder, behavior), Browser(profile) as browser:
                expect_working_page(browser, folder)

    print(f"At {folder}, it opens with no network, a failing host and a host that never answers.")


def check_kill():
    with tempfile.TemporaryDirectory(ignore_cleanup_errors=True) as profile, host("/"):
        with Browser(profile) as browser:
            assert browser.open("/") is None
            browser.wait_for(PROTECTED_TO, "60 cm")
            browser.enter("Time left", "20")
            browser.wait_for(PROTECTED_TO, "80 cm")

            # Chromium holds localStorage's writes in memory for longer than this.
            time.sleep(3)
            browser.kill()

        with Browser(profile) as browser:
            expect_working_page(browser, "/")

    print("What was entered outlasts a browser that's killed.")


check("/")
check("/flood/sandbags/")
check_kill()

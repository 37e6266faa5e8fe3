"""Drives Chromium as a person would, on the real clock and with its back/forward cache.

Stet's test tabs load the page afresh at every Back, so they can't show what a restored one does.
"""
import contextlib
import fcntl
import functools
import http.server
import json
import os
import shutil
import subprocess
import sys
import tempfile
import threading
import time


class BrowserError(Exception):
    pass


class Files(http.server.SimpleHTTPRequestHandler):
    def log_message(self, *_):
        pass


@functools.cache
def site_origin():
    """Serves the built site from the first call on."""
    files = functools.partial(Files, directory=os.environ["SITE"])
    server = http.server.ThreadingHTTPServer(("127.0.0.1", 0), files)
    threading.Thread(target=server.serve_forever, daemon=True).start()
    return f"http://127.0.0.1:{server.server_port}"


def find_chromium():
    path = os.environ.get("CHROME_PATH") or os.environ.get("CHROME") or shutil.which("chromium")
    if not path:
        with open(os.environ["SKIP_FILE"], "w") as reason:
            reason.write("it needs Chromium")
        sys.exit(0)
    return path


@contextlib.contextmanager
def open_browser():
    flags = ["--headless", "--remote-debugging-pipe", "--window-size=1366,900"]
    if os.geteuid() == 0:
        flags.append("--no-sandbox")

    (their_input, commands), (replies, their_output) = os.pipe(), os.pipe()

    # Chromium reads commands from descriptor 3, and replies on 4.
    def connect():
        ends = [fcntl.fcntl(end, fcntl.F_DUPFD_CLOEXEC, 5) for end in (their_input, their_output)]
        for number, end in enumerate(ends, 3):
            os.dup2(end, number)

    with tempfile.TemporaryDirectory(ignore_cleanup_errors=True) as profile:
        process = subprocess.Popen(
            [find_chromium(), *flags, f"--user-data-dir={profile}"],
            preexec_fn=connect,
            close_fds=False,
            stderr=subprocess.DEVNULL,
        )
        os.close(their_input)
        os.close(their_output)
        try:
            yield Browser(commands, replies)
        finally:
            # It quits when its commands end.
            os.close(commands)
            process.wait(60)
            os.close(replies)


class Browser:
    def __init__(self, commands, replies):
        self.commands, self.replies, self.unread, self.last_id = commands, replies, b"", 0

    def send(self, method, session=None, **params):
        self.last_id += 1
        command = {"id": self.last_id, "method": method, "params": params}
        if session:
            command["sessionId"] = session
        os.write(self.commands, json.dumps(command).encode() + b"\0")
        while True:
            while b"\0" not in self.unread:
                self.unread += os.read(self.replies, 1 << 16) or sys.exit("Chromium has quit")
            text, _, self.unread = self.unread.partition(b"\0")
            reply = json.loads(text)
            if reply.get("id") == self.last_id:
                if "error" in reply:
                    raise BrowserError(reply["error"])
                return reply["result"]


def wait_until(condition, what):
    deadline = time.monotonic() + 60
    while time.monotonic() < deadline:
        # There's no page to ask while one is giving way to the next.
        with contextlib.suppress(BrowserError):
            if condition():
                return
        time.sleep(0.02)
    raise AssertionError(f"gave up waiting for {what}")


NOTE_SHOWING = "addEventListener('pageshow', e => window.showing = e.persisted ? 'restored' : 'loaded')"


class Tab:
    """Each tab has a window of its own, so opening one doesn't hide another."""

    def __init__(self, browser, address):
        self.browser = browser
        self.target = browser.send("Target.createTarget", url="about:blank", newWindow=True)
        self.session = browser.send("Target.attachToTarget", flatten=True, **self.target)["sessionId"]
        self.send("Page.enable")
        self.send("Page.addScriptToEvaluateOnNewDocument", source=NOTE_SHOWING)
        self.visit(address)

    def send(self, method, **params):
        return self.browser.send(method, self.session, **params)

    def run(self, script):
        reply = self.send("Runtime.evaluate", expression=script, returnByValue=True, awaitPromise=True)
        assert "exceptionDetails" not in reply, (script, reply["result"])
        return reply["result"].get("value")

    def settle(self):
        self.run("new Promise(done => requestAnimationFrame(() => requestAnimationFrame(done)))")

    def move(self, method, **params):
        """Says how the next page came: 'loaded', 'restored', or 'same' if only the address changed."""
        self.run("window.showing = null; onpopstate = () => window.showing ??= 'same'")
        self.send(method, **params)
        wait_until(lambda: self.run("window.showing") and self.text(".clock"), "the page")
        self.settle()
        return self.run("window.showing")

    def visit(self, address):
        self.move("Page.navigate", url=site_origin() + address)

    def address(self):
        return self.run("location.href.slice(location.origin.length)")

    def entry(self, steps):
        """The id of the page that's this many steps forward in the history, if there is one."""
        history = self.send("Page.getNavigationHistory")
        place = history["currentIndex"] + steps
        return history["entries"][place]["id"] if 0 < place < len(history["entries"]) else None

    def go(self, steps):
        return self.move("Page.navigateToHistoryEntry", entryId=self.entry(steps))

    def close(self):
        self.browser.send("Target.closeTarget", **self.target)

    def text(self, selector):
        found = f"[...document.querySelectorAll({json.dumps(selector)})]"
        return self.run(f"{found}.map(element => element.textContent.trim()).join(' | ')")

    def click(self, *names):
        for name in names:
            self.run(f"""[...document.querySelectorAll('button')]
                .findLast(button => (button.ariaLabel ?? button.textContent.trim()) == {json.dumps(name)})
                .click()""")
            self.settle()

    def click_any(self, selector, share):
        """Clicks the match that's this far through them, from 0 to under 1."""
        self.run(f"""(matches => matches[Math.floor({share} * matches.length)]?.click())(
            document.querySelectorAll({json.dumps(selector)}))""")
        self.settle()

#!/usr/bin/env python3
"""Restarts Chromium's graphics process under the built site, which wipes every canvas.

A page test has no step that does this, so this drives Chromium by its DevTools protocol.
"""
import contextlib
import functools
import http.server
import json
import os
import shutil
import signal
import subprocess
import sys
import tempfile
import threading
import time

# Only an accelerated canvas can be lost, and these give one to a machine that has no GPU.
FLAGS = """--headless --remote-debugging-pipe --force-prefers-reduced-motion --window-size=1280,900
    --use-angle=swiftshader --enable-unsafe-swiftshader --ignore-gpu-blocklist
    --enable-gpu-rasterization""".split()

PICTURES = "[...document.querySelectorAll('canvas')].map(canvas => canvas.toDataURL())"


def skip(reason):
    with open(os.environ["SKIP_FILE"], "w") as file:
        file.write(reason)
    sys.exit(0)


def becomes_true(condition, seconds=20):
    deadline = time.monotonic() + seconds
    while not condition():
        if time.monotonic() > deadline:
            return False
        time.sleep(0.1)
    return True


class Tab:
    def __init__(self, browser, address):
        self.browser, self.calls, self.unread, self.session = browser, 0, b"", {}
        target = self.call("Target.createTarget", url=address)
        self.session = self.call("Target.attachToTarget", flatten=True, **target)

    def call(self, method, **params):
        self.calls += 1
        to = {} if method.startswith("Browser.") else self.session
        request = {"id": self.calls, "method": method, "params": params, **to}
        self.browser.stdin.write(json.dumps(request).encode() + b"\0")
        self.browser.stdin.flush()
        while True:
            while b"\0" not in self.unread:
                more = self.browser.stdout.read1()
                assert more, "Chromium has stopped"
                self.unread += more
            message, self.unread = self.unread.split(b"\0", 1)
            reply = json.loads(message)
            if reply.get("id") == self.calls:
                assert "error" not in reply, reply
                return reply["result"]

    def run(self, script):
        answer = self.call("Runtime.evaluate", expression=script, returnByValue=True)
        assert "exceptionDetails" not in answer, answer
        return answer["result"].get("value")

    def shows(self, words):
        return self.run(f"document.body?.innerText.includes({json.dumps(words)})")

    def click(self, label):
        control = f"""[...document.querySelectorAll('button:enabled, label')]
            .find(it => (it.ariaLabel ?? it.textContent.trim()) == {json.dumps(label)})"""
        assert becomes_true(lambda: self.run(f"!!{control}")), f"there's no {label}"
        self.run(f"{control}.click()")

    def press(self, key):
        self.run("document.querySelector('.touchable').focus()")
        for kind in ["keyDown", "keyUp"]:
            self.call("Input.dispatchKeyEvent", type=kind, key=key)

    def expect_boards_back(self, count):
        time.sleep(1)
        before = self.run(PICTURES)
        assert len(before) == count, f"there are {len(before)} boards, and not {count}"
        self.run("""window.restored = 0
            for (const canvas of document.querySelectorAll('canvas'))
              canvas.addEventListener('contextrestored', () => restored++, { once: true })""")
        self.call("Browser.crashGpuProcess")
        if not becomes_true(lambda: self.run("restored") == count):
            skip("this Chromium doesn't lose and restore every canvas")
        becomes_true(lambda: self.run(PICTURES) == before)
        changed = sum(old != new for old, new in zip(before, self.run(PICTURES)))
        assert changed == 0, f"{changed} of {count} boards didn't come back as they were"


# Each has a browser of its own, since one whose graphics keep crashing stops using them.
@contextlib.contextmanager
def open_maker():
    chromium = os.environ.get("CHROME_PATH") or os.environ.get("CHROME") or shutil.which("chromium")
    if not chromium:
        skip("there's no Chromium")

    # Chromium's sandbox refuses to run as root.
    flags = FLAGS + (["--no-sandbox"] if os.geteuid() == 0 else [])
    with tempfile.TemporaryDirectory(ignore_cleanup_errors=True) as profile:
        # It reads the protocol from descriptor 3, writes it to 4, and quits when 3 is closed.
        command = ["sh", "-c", 'exec "$@" 3<&0 4>&1 >/dev/null 2>&1', "sh", chromium, *flags]
        with subprocess.Popen(
            [*command, f"--user-data-dir={profile}"], stdin=subprocess.PIPE, stdout=subprocess.PIPE
        ) as browser:
            tab = Tab(browser, f"http://127.0.0.1:{server.server_port}/")
            assert becomes_true(lambda: tab.shows("The surprise comes last."))
            yield tab


class QuietFiles(http.server.SimpleHTTPRequestHandler):
    def log_message(self, *_):
        pass


signal.alarm(240)
files = functools.partial(QuietFiles, directory=os.environ["SITE"])
server = http.server.ThreadingHTTPServer(("127.0.0.1", 0), files)
threading.Thread(target=server.serve_forever, daemon=True).start()

# The cake's link, with (1,4) shaded.
with open_maker() as tab:
    tab.click("Play it")
    assert becomes_true(lambda: tab.shows("0 of 169 cells marked"))
    for key in ["ArrowRight"] * 3 + [" "]:
        tab.press(key)
    assert becomes_true(lambda: tab.shows("1 of 169 cells marked"))
    tab.expect_boards_back(1)

    # It has to work more than once.
    tab.click("Solve it on paper")
    tab.expect_boards_back(2)

# The drawing, a time-lapse that's paused partway, and both pages of the sheet.
with open_maker() as tab:
    tab.click("Play")
    assert becomes_true(lambda: not tab.shows("Circled 35/35"))
    for control in ["Pause", "Print a sheet", "Add a page with the answer"]:
        tab.click(control)
    tab.expect_boards_back(4)

# The finished picture.
with open_maker() as tab:
    for control in ["Three quarters", "Play it"]:
        tab.click(control)
    while not tab.shows("Solve it again"):
        for control in ["Hint", "Mark it for me"]:
            tab.click(control)
        assert becomes_true(lambda: not tab.shows("Mark it for me"))
    tab.expect_boards_back(1)

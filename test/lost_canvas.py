#!/usr/bin/env python3
"""Restarts Chromium's graphics process under the built site, which wipes every canvas.

A page test has no step that does this, so this drives Chromium by its DevTools protocol.
"""
import contextlib
import functools
import http.server
import json
import os
import shutil
import signal
import subprocess
import sys
import tempfile
import threading
import time

# Only an accelerated canvas can be lost, and these give one to a machine that has no GPU.
FLAGS = """--headless --remote-debugging-pipe --force-prefers-reduced-motion --window-size=1280,900
    --use-angle=swiftshader --enable-unsafe-swiftshader --ignore-gpu-blocklist
    --enable-gpu-rasterization""".split()

# These read a copy of each canvas, since one that's often read stops being accelerated.
PICTURES = """[...document.querySelectorAll('canvas')].map(canvas => {
    const pen = new OffscreenCanvas(canvas.width, canvas.height)
      .getContext('2d', { willReadFrequently: true })
    pen.drawImage(canvas, 0, 0)
    return pen.getImageData(0, 0, canvas.width, canvas.height).data
})"""

# Chromium doesn't always smooth a stitch's edge alike, and has been seen to differ by 5 in 255. A blank
# cell differs from an unmarked one by 59.
CHANGED = PICTURES + """.filter((now, board) => now.length != before[board].length
    || now.some((level, at) => Math.abs(level - before[board][at]) > 12)).length"""


def skip(reason):
    with open(os.environ["SKIP_FILE"], "w") as file:
        file.write(reason)
    sys.exit(0)


def becomes_true(condition, seconds=20):
    deadline = time.monotonic() + seconds
    while not condition():
        if time.monotonic() > deadline:
            return False
        time.sleep(0.1)
    return True


class Tab:
    def __init__(self, browser, address):
        self.browser, self.calls, self.unread, self.session = browser, 0, b"", {}
        target = self.call("Target.createTarget", url=address)
        self.session = self.call("Target.attachToTarget", flatten=True, **target)

    def call(self, method, **params):
        self.calls += 1
        to = {} if method.startswith("Browser.") else self.session
        request = {"id": self.calls, "method": method, "params": params, **to}
        self.browser.stdin.write(json.dumps(request).encode() + b"\0")
        self.browser.stdin.flush()
        while True:
            while b"\0" not in self.unread:
                more = self.browser.stdout.read1()
                assert more, "Chromium has stopped"
                self.unread += more
            message, self.unread = self.unread.split(b"\0", 1)
            reply = json.loads(message)
            if reply.get("id") == self.calls:
                assert "error" not in reply, reply
                return reply["result"]

    def run(self, script):
        answer = self.call("Runtime.evaluate", expression=script, returnByValue=True)
        assert "exceptionDetails" not in answer, answer
        return answer["result"].get("value")

    def shows(self, words):
        return self.run(f"document.body?.innerText.includes({json.dumps(words)})")

    def click(self, label):
        control = f"""[...document.querySelectorAll('button:enabled, label')]
            .find(it => it.textContent.trim() == {json.dumps(label)})"""
        assert becomes_true(lambda: self.run(f"!!{control}")), f"there's no {label}"
        self.run(f"{control}.click()")

    def press(self, key, within=".touchable"):
        self.run(f"document.querySelector('{within}').focus()")
        for kind in ["keyDown", "keyUp"]:
            self.call("Input.dispatchKeyEvent", type=kind, key=key)

    def expect_boards_back(self, count):
        time.sleep(1)
        boards = self.run(f"(window.before = {PICTURES}).length")
        assert boards == count, f"there are {boards} boards, and not {count}"
        self.run("""window.restored = 0
            for (const canvas of document.querySelectorAll('canvas'))
              canvas.addEventListener('contextrestored', () => restored++, { once: true })""")
        self.call("Browser.crashGpuProcess")
        if not becomes_true(lambda: self.run("restored") == count):
            skip("this Chromium doesn't lose and restore every canvas")
        assert becomes_true(lambda: self.run(CHANGED) == 0), (
            f"{self.run(CHANGED)} of {count} boards didn't come back as they were"
        )


# Each has a browser of its own, since one whose graphics keep crashing stops using them.
@contextlib.contextmanager
def open_maker():
    chromium = os.environ.get("CHROME_PATH") or os.environ.get("CHROME") or shutil.which("chromium")
    if not chromium:
        skip("there's no Chromium")

    # Chromium's sandbox refuses to run as root.
    flags = FLAGS + (["--no-sandbox"] if os.geteuid() == 0 else [])
    with tempfile.TemporaryDirectory(ignore_cleanup_errors=True) as profile:
        # It reads the protocol from descriptor 3, writes it to 4, and quits when 3 is closed.
        command = ["sh", "-c", 'exec "$@" 3<&0 4>&1 >/dev/null 2>&1', "sh", chromium, *flags]
        with subprocess.Popen(
            [*command, f"--user-data-dir={profile}"], stdin=subprocess.PIPE, stdout=subprocess.PIPE
        ) as browser:
            tab = Tab(browser, f"http://127.0.0.1:{server.server_port}/")
            assert becomes_true(lambda: tab.shows("The surprise comes last."))
            yield tab


class QuietFiles(http.server.SimpleHTTPRequestHandler):
    def log_message(self, *_):
        pass


signal.alarm(240)
files = functools.partial(QuietFiles, directory=os.environ["SITE"])
server = http.server.ThreadingHTTPServer(("127.0.0.1", 0), files)
threading.Thread(target=server.serve_forever, daemon=True).start()

# The cake's link, with (1,4) shaded.
with open_maker() as tab:
    tab.click("Play it")
    assert becomes_true(lambda: tab.shows("0 of 169 cells marked"))
    for key in ["ArrowRight"] * 3 + [" "]:
        tab.press(key)
    assert becomes_true(lambda: tab.shows("1 of 169 cells marked"))
    tab.expect_boards_back(1)

    # It has to work more than once.
    tab.click("Solve it on paper")
    tab.expect_boards_back(2)

# The drawing, a time-lapse that's paused partway, and both pages of the sheet.
with open_maker() as tab:
    for _ in range(10):
        tab.press("ArrowLeft", within="[aria-label=Round]")
    assert becomes_true(lambda: tab.shows("Round 23 of 33"))
    for control in ["Print a sheet", "Add a page with the answer"]:
        tab.click(control)
    tab.expect_boards_back(4)

# The finished picture.
with open_maker() as tab:
    for control in ["Three quarters", "Play it"]:
        tab.click(control)
    while not tab.shows("Solve it again"):
        for control in ["Hint", "Mark it for me"]:
            tab.click(control)
        assert becomes_true(lambda: not tab.shows("Mark it for me"))
    tab.expect_boards_back(1)

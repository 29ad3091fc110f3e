#!/usr/bin/env python3
"""Works in one tab of a real Chromium, and then clicks in another that's still hearing of it.

A page test can only imitate that, as its tabs wait for each other. This takes a few minutes:

    stet build && slow/two_tabs.py site/tmp/site
"""
import calendar
import functools
import http.server
import json
import os
import subprocess
import sys
import tempfile
import threading
import time

MONDAY = calendar.timegm((2027, 3, 1, 9, 0, 0))
TUESDAY = calendar.timegm((2027, 3, 2, 8, 5, 0))
TYPED = "abcdefghi " * 8 + "abcdefghij"
REFUSAL = "catching up"

# Adds approved 8-hour copies of WP-1043, one a day, with its last hour's acknowledgments.
ADD_PERMITS = """count => {
  const book = JSON.parse(localStorage.register)
  const model = book.requests.find(it => it.number == 1043)
  const first = model.plan.booking.period.start
  for (let i = 0; i < count; i++) {
    const added = structuredClone(model), start = first - 24 * (i + 7)
    Object.assign(added, { number: book.next_number++, stage: book.approved[0].stage })
    added.plan.booking.period = { start, length: 8 }
    for (const [, signed] of added.signatures.standing) {
      const last = signed.accepted.filter(it => it.hour == first + 3)
      signed.accepted = last.flatMap(it => [...Array(8).keys()].map(n => ({ ...it, hour: start + n })))
    }
    book.approved.push(added)
  }
  localStorage.register = JSON.stringify(book)
}"""


class Browser:
    def __init__(self, profile):
        (theirs_in, self.out), (ours_in, theirs_out) = os.pipe(), os.pipe()
        self.process = subprocess.Popen(
            ["bash", "-c", f'exec "$@" 3<&{theirs_in} 4>&{theirs_out}', "bash",
             os.environ.get("CHROME_PATH", "chromium"), "--headless", "--no-sandbox",
             "--remote-debugging-pipe", "--window-size=1280,900", f"--user-data-dir={profile}"],
            pass_fds=(theirs_in, theirs_out), stderr=subprocess.DEVNULL)
        os.close(theirs_in)
        os.close(theirs_out)
        self.replies, self.unread, self.calls = ours_in, b"", 0

    def call(self, method, session={}, **params):
        self.calls += 1
        message = {"id": self.calls, "method": method, "params": params, **session}
        os.write(self.out, json.dumps(message).encode() + b"\0")
        while True:
            while b"\0" not in self.unread:
                self.unread += os.read(self.replies, 1 << 20) or sys.exit("Chromium has gone")
            line, self.unread = self.unread.split(b"\0", 1)
            reply = json.loads(line)
            if reply.get("id") == self.calls:
                assert "error" not in reply, reply
                return reply["result"]


class Tab:
    def __init__(self, browser, address, clock):
        target = browser.call("Target.createTarget", url="about:blank", newWindow=True)
        session = browser.call("Target.attachToTarget", flatten=True, **target)
        self.call = functools.partial(browser.call, session=session)
        self.close = functools.partial(browser.call, "Target.closeTarget", **target)
        self.call("Page.enable")
        shift = f"(now => Date.now = () => now() + {int((clock - time.time()) * 1000)})(Date.now)"
        self.call("Page.addScriptToEvaluateOnNewDocument", source=shift)
        self.visit(address)

    def visit(self, address):
        self.call("Page.navigate", url=address)
        self.wait_for("document.querySelector('h1')")

    def run(self, script):
        reply = self.call("Runtime.evaluate", expression=script, returnByValue=True)
        assert "exceptionDetails" not in reply, reply
        return reply["result"].get("value")

    def wait_for(self, condition):
        deadline = time.time() + 300
        while not self.run(f"!!({condition})"):
            assert time.time() < deadline, f"never true: {condition}"
            time.sleep(0.1)

    def find(self, selector, text=""):
        found = (f"[...document.querySelectorAll({selector!r})]"
                 f".find(it => it.textContent.includes({text!r}))")
        self.wait_for(found)
        return self.run(f"""(it => {{
          it.scrollIntoView({{ block: 'center', behavior: 'instant' }})
          const box = it.getBoundingClientRect()
          return {{ x: box.right - 8, y: box.top + box.height / 2 }}
        }})({found})""")

    # The browser hands a real click to the page ahead of the saves that it has yet to hear of.
    def click(self, point):
        for kind in ["mousePressed", "mouseReleased"]:
            self.call("Input.dispatchMouseEvent", type=kind, button="left", clickCount=1, **point)

    def type(self, selector, text):
        self.click(self.find(selector))
        began = time.time()
        for i, key in enumerate(text):
            time.sleep(max(0, began + i / 5 - time.time()))
            self.call("Input.dispatchKeyEvent", type="keyDown", text=key)
            self.call("Input.dispatchKeyEvent", type="keyUp")


def check(browser, site, permits, slowdown, pause, is_closed):
    setup = Tab(browser, site, MONDAY)
    setup.type("#company", "s")
    setup.run(f"({ADD_PERMITS})({permits})")
    time.sleep(1)
    setup.close()

    first = Tab(browser, f"{site}?all=true", TUESDAY)
    second = Tab(browser, f"{site}?number=1044", TUESDAY)
    new_request = first.find("button", "New request")
    first.call("Emulation.setCPUThrottlingRate", rate=slowdown)
    second.type("#title", TYPED)
    second.click(second.find("#other-work a", "WP-1041"))
    second.type("#engineer", "Niamh")
    second.click(second.find("button", "Start work"))
    second.click(second.find("dialog button", "Start"))
    second.find("#locks", "Open and lock A8.")
    if is_closed:
        second.close()
    time.sleep(pause)

    first.click(new_request)
    is_refused = REFUSAL in first.run("document.body.textContent")
    if is_refused:
        first.find("#site-now", "A8 is locked for WP-1041")
        first.click(new_request)
    first.find("h1", f"WP-{1045 + permits}")

    time.sleep(3)
    first.visit(f"{site}?number=1041")
    problems = []
    if "Open and lock A8." not in first.run("document.body.textContent"):
        problems.append("WP-1041 lost its start and its lock")
    first.visit(f"{site}?number=1044")
    if not first.run("document.querySelector('#title').value").endswith(TYPED):
        problems.append("WP-1044 lost some typing")
    print(f"{permits} permits, refused at first: {is_refused}:", " and ".join(problems) or "ok")
    return not problems


class Files(http.server.SimpleHTTPRequestHandler):
    def log_message(self, *_):
        pass


def main():
    files = functools.partial(Files, directory=sys.argv[1])
    server = http.server.ThreadingHTTPServer(("127.0.0.1", 0), files)
    threading.Thread(target=server.serve_forever, daemon=True).start()
    passes = []
    for case in [(1000, 1, 5, False), (155, 4, 1, False), (1000, 1, 0, True)]:
        with tempfile.TemporaryDirectory(ignore_cleanup_errors=True) as profile:
            browser = Browser(profile)
            try:
                passes.append(check(browser, f"http://127.0.0.1:{server.server_port}/", *case))
            finally:
                browser.process.terminate()
                browser.process.wait()
    sys.exit(not all(passes))


if __name__ == "__main__":
    main()

"""Opens a site in Chromium, which is driven through its debugging pipe."""

import contextlib
import json
import os
import shutil
import signal
import subprocess
import tempfile

NAMES = ["chromium", "chromium-browser", "chrome-headless-shell", "google-chrome"]

# Waits for an element that matches the selector, and that has the label if there is one.
FIND = """async (selector, label) => {
  for (let tries = 0; tries < 1500; tries++) {
    const found = [...document.querySelectorAll(selector)]
      .find((it) => label === null || (it.ariaLabel ?? it.textContent) === label);
    if (found) return found;
    await new Promise((resolve) => setTimeout(resolve, 20));
  }
  throw new Error(`The page has no ${label ?? selector}.`);
}"""

CLICK = f"async (selector, label) => (await ({FIND})(selector, label)).click()"

READ_TEXTS = "(selector) => [...document.querySelectorAll(selector)].map((it) => it.textContent)"

# A read waits for the writes before it, so a slow disk doesn't fail the test.
FINISH_WRITES = """async () => {
  for (const { name } of await indexedDB.databases()) {
    const opening = indexedDB.open(name);
    await new Promise((resolve) => (opening.onsuccess = resolve));
    for (const store of opening.result.objectStoreNames) {
      const counting = opening.result.transaction(store).objectStore(store).count();
      await new Promise((resolve) => (counting.onsuccess = resolve));
    }
  }
}"""


def locate():
    paths = [os.getenv("CHROME_PATH"), os.getenv("CHROME"), *map(shutil.which, NAMES)]
    return next(filter(None, paths), None)


def new_disk():
    return tempfile.TemporaryDirectory(ignore_cleanup_errors=True)


@contextlib.contextmanager
def launch(address, disk, *more_flags):
    """At the end of the block, Chromium is killed with no chance to save anything."""
    flags = ["--headless", "--remote-debugging-pipe", "--disable-background-networking"]
    # Chromium drops a page's navigations after 200 in ten seconds, and a script can be that quick.
    flags.append("--disable-ipc-flooding-protection")
    if os.geteuid() == 0:
        flags.append("--no-sandbox")  # Chromium has none for root.

    # Chromium reads its commands from descriptor 3, and answers on 4.
    process = subprocess.Popen(
        ["sh", "-c", 'exec "$@" 3<&0 4>&1 >/dev/null 2>&1', "sh", locate(), *flags]
        + [f"--user-data-dir={disk}", *more_flags],
        stdin=subprocess.PIPE,
        stdout=subprocess.PIPE,
        start_new_session=True,
    )
    try:
        yield Browser(process, address)
    finally:
        os.killpg(process.pid, signal.SIGKILL)
        process.wait()


@contextlib.contextmanager
def launch_on_new_disk(address, *more_flags):
    with new_disk() as disk, launch(address, disk, *more_flags) as browser:
        yield browser


class Browser:
    def __init__(self, process, address):
        self.process = process
        self.address = address
        self.last_id = 0
        self.unread = b""

    def wait_for(self, is_wanted):
        while True:
            while b"\0" not in self.unread:
                more = self.process.stdout.read1()
                assert more, "Chromium has gone."
                self.unread += more
            text, self.unread = self.unread.split(b"\0", 1)
            message = json.loads(text)
            if is_wanted(message):
                return message

    def send(self, method, session=None, **params):
        self.last_id += 1
        command = {"id": self.last_id, "method": method, "params": params}
        if session:
            command["sessionId"] = session
        self.process.stdin.write(json.dumps(command).encode() + b"\0")
        self.process.stdin.flush()
        reply = self.wait_for(lambda message: message.get("id") == self.last_id)
        assert "result" in reply, reply
        return reply["result"]

    def new_profile(self):
        return self.send("Target.createBrowserContext")["browserContextId"]


class Tab:
    """Tabs that have the same profile share their storage, and only the profile None is on disk.

    `prelude` runs before each load.
    """

    def __init__(self, browser, profile, prelude):
        self.browser = browser
        self.profile = profile
        context = {"browserContextId": profile} if profile else {}
        target = browser.send("Target.createTarget", url="about:blank", **context)
        self.session = browser.send("Target.attachToTarget", flatten=True, **target)["sessionId"]
        browser.send("Page.enable", self.session)
        browser.send("Page.addScriptToEvaluateOnNewDocument", self.session, source=prelude)
        self.load()

    def load(self):
        self.browser.send("Page.navigate", self.session, url=self.browser.address)
        self.browser.wait_for(lambda message: message.get("method") == "Page.loadEventFired")

    def call(self, function, *arguments):
        reply = self.browser.send(
            "Runtime.evaluate",
            self.session,
            expression=f"({function})(...{json.dumps(arguments)})",
            awaitPromise=True,
            returnByValue=True,
            userGesture=True,
        )
        assert "exceptionDetails" not in reply, reply
        return reply["result"].get("value")

    def wait_for(self, selector, label=None):
        self.call(FIND, selector, label)

    def wait_for_button(self, label):
        self.wait_for("button:enabled", label)

    def click(self, *labels):
        for label in labels:
            self.call(CLICK, "button:enabled", label)

    def click_first(self, *selectors):
        for selector in selectors:
            self.call(CLICK, selector, None)

    def texts(self, selector):
        return self.call(READ_TEXTS, selector)

    def finish_writes(self):
        self.call(FINISH_WRITES)

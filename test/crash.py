#!/usr/bin/env -S python3 -B
"""Kills the browser soon after a move, and checks that the move is still there."""

import json
import os
import signal
import sys
import time
from pathlib import Path

import chromium

READ_PAPER = "() => document.querySelector('.paper')?.textContent ?? ''"

# A read waits for the writes before it, so a slow disk doesn't fail the test.
FINISH_WRITES = """async () => {
  for (const { name } of await indexedDB.databases()) {
    const opening = indexedDB.open(name);
    await new Promise((resolve) => (opening.onsuccess = resolve));
    for (const store of opening.result.objectStoreNames) {
      const counting = opening.result.transaction(store).objectStore(store).count();
      await new Promise((resolve) => (counting.onsuccess = resolve));
    }
  }
}"""


def expect_on_paper(tab, text):
    deadline = time.monotonic() + 20
    while text not in (paper := tab.call(READ_PAPER)):
        assert time.monotonic() < deadline, f"{text!r} isn't in {paper!r}."
        time.sleep(0.05)


def play_and_crash(address, disk, letters, clicks):
    charms = [{"serial": i, "letter": ord(letter)} for i, letter in enumerate(letters)]
    offers = None if len(letters) == 21 else list(b"qxz")
    game = json.dumps({"seed": 1, "bracelet": {"charms": charms}, "offers": offers})
    with chromium.launch(address, disk) as browser:
        tab = chromium.Tab(browser, None, f"localStorage.game = {json.dumps(game)};")
        tab.click(*clicks)
        time.sleep(2)
        tab.call(FINISH_WRITES)


def test_a_word_outlasts_a_crash(address):
    with chromium.new_disk() as disk:
        play_and_crash(address, disk, "tea", ["T sun", "E heart", "A star", "Ring it"])
        with chromium.launch(address, disk) as browser:
            expect_on_paper(chromium.Tab(browser, None, ""), "TEA")


def main():
    if not chromium.locate():
        Path(os.environ["SKIP_FILE"]).write_text("Chromium wasn't found.")
        return

    signal.signal(signal.SIGALRM, lambda *_: sys.exit("This took too long."))
    signal.alarm(300)
    test_a_word_outlasts_a_crash(chromium.serve(os.environ["SITE"]))


if __name__ == "__main__":
    main()

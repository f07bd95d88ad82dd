#!/usr/bin/env -S python3 -B
"""Checks that every screen's words can be read, and its controls reached, on all sorts of phones."""

import chromium
import harness
from screens import every_screen

SIDEWAYS = [(568, 270), (640, 304), (740, 304), (667, 331), (640, 360), (667, 375), (640, 400)]
SIZES = SIDEWAYS + [(844, 340), (844, 390), (932, 430), (320, 568), (390, 760), (1024, 600)]

FIND_FAULTS = """async () => {
  await new Promise(requestAnimationFrame);
  if (document.querySelector("dialog[open]")) return [];
  const faults = [];
  const all = (selector) => [...document.querySelectorAll(selector)];
  const isAt = (part, x, y) => part.contains(document.elementFromPoint(x, y));
  const scrollTo = (part, block) => {
    part.scrollIntoView({ block, behavior: "instant" });
    return part.getBoundingClientRect();
  };
  const isWholeAt = (part, block) => {
    const { x, width, top, bottom } = scrollTo(part, block);
    return [top + 1, bottom - 2].every((y) => isAt(part, x + width / 2, y));
  };

  for (const part of all("html, .paper, .sheet")) {
    if (part.scrollWidth > part.clientWidth) faults.push("It scrolls sideways.");
  }

  const controls = ":is(.masthead, .middle, .paper) :is(button:enabled, input, .button)";
  const hidden = all(`.words li, ${controls}`)
    .filter((part) => !isWholeAt(part, "center") && !isWholeAt(part, "start"))
    .map((part) => part.ariaLabel ?? part.textContent);
  if (hidden.length) faults.push(`${hidden.length} can't be seen whole, such as ${hidden[0]}.`);

  const words = all(".words li");
  if (words.length) {
    const word = words[words.length >> 1];
    const { x, height } = scrollTo(word, "center");
    const gap = parseFloat(getComputedStyle(word.parentNode).rowGap);
    let room = 0;
    for (let y = 0; y < innerHeight; y++) room += isAt(word.closest(".sheet"), x, y);
    const rows = Math.floor((room + gap) / (height + gap));
    if (rows < (word.closest(".album") ? 3 : 2)) faults.push(`It has room for ${rows} rows.`);
  }

  return faults;
}"""


def main(address):
    faults = []
    with chromium.launch_on_new_disk(address) as browser:
        for name, tab in every_screen(browser):
            # Buttons are larger on a touch screen.
            browser.send("Emulation.setTouchEmulationEnabled", tab.session, enabled=True)
            for width, height in SIZES:
                phone = {"width": width, "height": height, "deviceScaleFactor": 1, "mobile": True}
                browser.send("Emulation.setDeviceMetricsOverride", tab.session, **phone)
                faults += [f"{name}, at {width}×{height}: {it}" for it in tab.call(FIND_FAULTS)]
    assert not faults, "\n" + "\n".join(faults)


if __name__ == "__main__":
    harness.run(main)

#!/usr/bin/env -S python3 -B
"""Measures the contrast of the words on every button, on every screen and in every state."""

import functools
from pathlib import Path

import chromium
import harness
from screens import every_screen

GAUGE = Path(__file__).with_name("contrast.js").read_text()
BUTTONS = "button:enabled, a"
LEAST_CONTRAST = 4.5
MAIN_BUTTONS = {
    "Turn one", "Add the charm", "Close the clasp and listen", "Give this bracelet", "Keep it",
}

STATES = {
    "at rest": [],
    "under the pointer": ["hover"],
    "focused": ["focus", "focus-visible"],
    "pressed by a key": ["focus", "focus-visible", "active"],
    "pressed by the pointer": ["hover", "focus", "active"],
}

# Otherwise a headless Chromium says that it has nothing that can hover.
MOUSE = "--blink-settings=primaryHoverType=2,availableHoverTypes=2"

SET_STYLE = """(rules) => {
  document.adoptedStyleSheets = [new CSSStyleSheet()];
  document.adoptedStyleSheets[0].replaceSync(rules);
}"""

NO_WORDS = "* { -webkit-text-fill-color: transparent !important } text { fill-opacity: 0 }"


def measure(tab, classes):
    """Puts every button in one state at once. Returns each one's words, and their contrast."""
    send = functools.partial(tab.browser.send, session=tab.session)
    send("DOM.enable")
    send("CSS.enable")
    root = send("DOM.getDocument", depth=0)["root"]["nodeId"]
    for button in send("DOM.querySelectorAll", nodeId=root, selector=BUTTONS)["nodeIds"]:
        send("CSS.forcePseudoState", nodeId=button, forcedPseudoClasses=classes)

    tab.call(SET_STYLE, NO_WORDS)
    picture = send("Page.captureScreenshot", optimizeForSpeed=True)["data"]
    measured = tab.call(GAUGE, BUTTONS, picture)
    tab.call(SET_STYLE, "")
    send("CSS.disable")
    return measured


def main(address):
    faults, seen = [], set()
    with chromium.launch_on_new_disk(address, MOUSE) as browser:
        for name, tab in every_screen(browser):
            window = {"width": 1000, "height": 700, "deviceScaleFactor": 1, "mobile": False}
            browser.send("Emulation.setDeviceMetricsOverride", tab.session, **window)
            for state, classes in STATES.items():
                measured = measure(tab, classes)
                assert measured, f"No button was measured on {name}."
                for words, contrast in measured:
                    seen.add(words)
                    if contrast < LEAST_CONTRAST:
                        faults.append(f"{name}, {state}: {words} has {contrast:.2f}.")
    assert not faults, "\n" + "\n".join(faults)
    assert MAIN_BUTTONS <= seen, seen


if __name__ == "__main__":
    harness.run(main)

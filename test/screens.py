"""Goes through every screen and dialog of the built page, for the scripts that check them all."""

import json

import chromium
from crash import CLICK_FIRST
from full_box import fullest_game, open_latest, rename

FULLEST = fullest_game()

# This is as wide as a name can be in the Latin alphabet.
WIDE_NAME = "W" * 24

# This cancels the page's timers, so that it stays on one note.
STOP_THE_CLOCK = """() => {
  for (let timer = setTimeout(() => {}); timer > 0; timer--) clearTimeout(timer);
}"""

FULL_DEVICE = """IDBObjectStore.prototype.put = () => {
  throw new DOMException("", "QuotaExceededError");
};"""


def fullest_at(age):
    """Returns the fullest game as it was on the morning of that birthday."""
    game = json.loads(FULLEST)
    charms = [charm for charm in game["bracelet"]["charms"] if charm["serial"] < age + 3]
    finds = [find for find in game["finds"] if find["age"] < age]
    offers = list(b"sxd") if age < 18 else None
    return json.dumps({"seed": 1, "bracelet": {"charms": charms}, "finds": finds, "offers": offers})


def open_game(browser, saved, prelude=""):
    save = f"localStorage.game ??= {json.dumps(saved)};"
    tab = chromium.Tab(browser, browser.new_profile(), prelude + save)
    tab.wait_for_button("Help")
    still = [{"name": "prefers-reduced-motion", "value": "reduce"}]
    browser.send("Emulation.setEmulatedMedia", tab.session, features=still)
    return tab


def wait_for(tab, selector):
    tab.call(
        """async (selector) => {
          while (!document.querySelector(selector)) await new Promise((go) => setTimeout(go, 20));
        }""",
        selector,
    )


def dialog(tab, opener, closer):
    tab.click(opener)
    tab.wait_for_button(closer)
    yield f"the dialog of {opener}", tab
    tab.click(closer)


def every_screen(browser):
    """Yields each screen's name, and a tab that's showing it."""
    tab = open_game(browser, "nonsense")
    wait_for(tab, ".unreadable")
    yield "a newborn, under a warning", tab
    tab.call("() => void (location.hash = 'gift=nonsense')")
    wait_for(tab, ".refusal")
    yield "a bad link", tab

    tab = open_game(browser, fullest_at(17))
    tab.click("T sun")
    yield "the diary, with a letter waiting", tab
    yield from dialog(tab, "Help", "Back to the bracelet")
    yield from dialog(tab, "Start over", "Keep this one")
    tab.click("Turn eighteen")
    for selector in (".offer", ".gap"):
        tab.call(CLICK_FIRST, selector)
    tab.wait_for_button("Add the charm")
    yield "a birthday", tab

    tab = open_game(browser, fullest_at(18))
    tab.call(CLICK_FIRST, ".charm:nth-of-type(7)")
    yield "the diary at eighteen", tab
    yield from dialog(tab, "Close the clasp and listen", "Keep looking")

    tab = open_game(browser, FULLEST)
    tab.click("Play the medley")
    wait_for(tab, ".sounding")
    tab.call(STOP_THE_CLOCK)
    yield "the medley", tab

    tab = open_game(browser, FULLEST, FULL_DEVICE)
    tab.wait_for_button("Try again")
    yield "a finished game that the box couldn't save", tab

    tab = open_game(browser, FULLEST)
    wait_for(tab, ".paper a")
    yield "a finished game", tab
    tab.call(CLICK_FIRST, "[href='/#box']")
    wait_for(tab, ".tile")
    yield "the box", tab
    open_latest(tab)
    tab.wait_for_button("Rename")
    yield "a kept bracelet", tab
    yield from dialog(tab, "Rename", "Cancel")
    yield from dialog(tab, "Remove", "Leave it in")

    rename(tab, WIDE_NAME)
    for screen in dialog(tab, "Give this bracelet", "Done"):
        link = tab.call("() => document.querySelector('textarea').value")
        yield screen
    tab.call("(link) => void (location.href = link)", link)
    tab.wait_for_button("Keep it")
    yield "a gift with a long name", tab
    tab.click("Keep it")
    wait_for(tab, ".answer")
    yield "a gift that's in the box already", tab

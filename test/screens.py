"""Goes through every screen and dialog of the built page, for the scripts that check them all."""

from games import fullest_at, fullest_game
from steps import open_game, open_latest, rename, shown_link

# This is as wide as a name can be in the Latin alphabet.
WIDE_NAME = "W" * 24

# This cancels the page's timers, so that it stays on one note.
STOP_THE_CLOCK = """() => {
  for (let timer = setTimeout(() => {}); timer > 0; timer--) clearTimeout(timer);
}"""

FULL_DEVICE = """IDBObjectStore.prototype.put = () => {
  throw new DOMException("", "QuotaExceededError");
};"""


def dialog(tab, opener, closer):
    tab.click(opener)
    tab.wait_for_button(closer)
    yield f"the dialog of {opener}", tab
    tab.click(closer)


def every_screen(browser):
    """Yields each screen's name, and a tab that's showing it."""
    tab = open_game(browser, "nonsense", is_still=True)
    tab.wait_for(".unreadable")
    yield "a newborn, under a warning", tab
    tab.call("() => void (location.hash = 'gift=nonsense')")
    tab.wait_for(".refusal")
    yield "a bad link", tab

    tab = open_game(browser, fullest_at(17), is_still=True)
    tab.click("T sun")
    yield "the diary, with a letter waiting", tab
    yield from dialog(tab, "Help", "Back to the bracelet")
    yield from dialog(tab, "Start over", "Keep this one")
    tab.click("Turn eighteen")
    tab.click_first(".offer", ".gap")
    tab.wait_for_button("Add the charm")
    yield "a birthday", tab

    tab = open_game(browser, fullest_at(18), is_still=True)
    tab.click_first(".charm:nth-of-type(7)")
    yield "the diary at eighteen", tab
    yield from dialog(tab, "Close the clasp and listen", "Keep looking")

    tab = open_game(browser, fullest_game(), is_still=True)
    tab.click("Play the medley")
    tab.wait_for(".sounding")
    tab.call(STOP_THE_CLOCK)
    yield "the medley", tab

    tab = open_game(browser, fullest_game(), FULL_DEVICE, is_still=True)
    tab.wait_for_button("Try again")
    yield "a finished game that the box couldn't save", tab

    tab = open_game(browser, fullest_game(), is_still=True)
    tab.wait_for(".paper a")
    yield "a finished game", tab
    tab.click_first("[href='/#box']")
    tab.wait_for(".tile")
    yield "the box", tab
    open_latest(tab)
    tab.wait_for_button("Rename")
    yield "a kept bracelet", tab
    yield from dialog(tab, "Rename", "Cancel")
    yield from dialog(tab, "Remove", "Leave it in")

    rename(tab, WIDE_NAME)
    for screen in dialog(tab, "Give this bracelet", "Done"):
        link = shown_link(tab)
        yield screen
    tab.call("(link) => void (location.href = link)", link)
    tab.wait_for_button("Keep it")
    yield "a gift with a long name", tab
    tab.click("Keep it")
    tab.wait_for(".answer")
    yield "a gift that's in the box already", tab

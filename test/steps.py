"""The steps on the game's page that several scripts take."""

import json

import chromium


def open_game(browser, saved, prelude="", is_on_disk=False, is_still=False):
    """Opens a tab in a new profile, or in the one that's on disk. A still page has no animation.

    `saved` goes where the page keeps a first bracelet, so any move that's been saved outranks it.
    """
    profile = None if is_on_disk else browser.new_profile()
    tab = chromium.Tab(browser, profile, f"{prelude}localStorage.game ??= {json.dumps(saved)};")
    tab.wait_for_button("Help")
    if is_still:
        still = [{"name": "prefers-reduced-motion", "value": "reduce"}]
        browser.send("Emulation.setEmulatedMedia", tab.session, features=still)
    return tab


def open_latest(tab):
    tab.click_first("[href='/#box']", ".tile")


def rename(tab, name):
    tab.click("Rename")
    tab.wait_for_button("Save the name")
    tab.call("() => document.querySelector('dialog input').select()")
    tab.browser.send("Input.insertText", tab.session, text=name)
    tab.click("Save the name")


def shown_link(tab):
    """Returns the link in the dialog that gives a bracelet."""
    tab.wait_for_button("Done")
    return tab.call("() => document.querySelector('textarea').value")

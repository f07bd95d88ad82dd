#!/usr/bin/env -S python3 -B
"""Gives a bracelet in a browser that refuses to copy. The page tests can't fake the clipboard."""

import chromium
import harness
from games import fullest_game
from steps import open_game, open_latest, rename, shown_link

REFUSAL = "This browser wouldn’t copy the link, so please copy it yourself."

NO_COPYING = """Clipboard.prototype.writeText = async () => {
  throw new DOMException("", "NotAllowedError");
};"""


def test_a_link_that_cant_be_copied_is_still_shown_and_opens_its_bracelet(browser):
    tab = open_game(browser, fullest_game(), NO_COPYING)
    open_latest(tab)
    rename(tab, "For you")
    tab.click("Give this bracelet")
    tab.wait_for("dialog [role=status]", REFUSAL)

    friend = chromium.Tab(browser, browser.new_profile(), "")
    friend.call("(link) => void (location.href = link)", shown_link(tab))
    friend.wait_for_button("Keep it")
    assert friend.texts("h2") == ["For you"]
    assert friend.texts(".charm, .sheet") == tab.texts(".charm, .sheet")


def main(address):
    with chromium.launch_on_new_disk(address) as browser:
        test_a_link_that_cant_be_copied_is_still_shown_and_opens_its_bracelet(browser)


if __name__ == "__main__":
    harness.run(main)

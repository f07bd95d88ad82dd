#!/usr/bin/env -S python3 -B
"""Fills the built page's box with over 100 bracelets of over 200 finds, and kills the browser."""

import base64
import time
import zlib

import chromium
import harness
from games import SEED, fullest_game
from steps import open_game, open_latest, rename, shown_link

BRACELETS = 102


def names_in_box(tab):
    tab.wait_for(".tile")
    return tab.texts(".tile h3")


def numbered_gift(link, number):
    """Returns the link's fragment, with another seed and name."""
    parcel = base64.urlsafe_b64decode(link.split("#gift=")[1][:-8] + "==")
    parcel = parcel.replace(SEED.to_bytes(4, "little"), (SEED + number).to_bytes(4, "little"))
    body = base64.urlsafe_b64encode(parcel.replace(b"No. 000", b"No. %03d" % number)).rstrip(b"=")
    return f"gift={body.decode()}{zlib.crc32(body):08x}"


def test_a_full_box_outlasts_a_crash(address, disk):
    with chromium.launch(address, disk) as browser:
        tab = open_game(browser, fullest_game(), is_on_disk=True)
        open_latest(tab)
        rename(tab, "No. 000")
        tab.click("Give this bracelet")
        link = shown_link(tab)
        assert len(link) < 2000, link
        tab.click("Done")

        for number in range(1, BRACELETS):
            start = time.monotonic()
            tab.call("(fragment) => (location.hash = fragment)", numbered_gift(link, number))
            tab.click("Keep it")
            names = names_in_box(tab)
        print(f"The last gift took {time.monotonic() - start:.2f} s to open and keep.")
        assert names == [f"No. {number:03d}" for number in reversed(range(BRACELETS))], names

        open_latest(tab)
        tab.click("Remove", "Remove it")
        open_latest(tab)
        rename(tab, "Renamed")
        time.sleep(2)
        tab.finish_writes()

    with chromium.launch(address + "#box", disk) as browser:
        tab = chromium.Tab(browser, None, "")
        after = names_in_box(tab)
        print(f"The box opened {tab.call('() => performance.now()') / 1000:.2f} s after the page.")
        assert after == ["Renamed"] + names[2:], after


def main(address):
    with chromium.new_disk() as disk:
        test_a_full_box_outlasts_a_crash(address, disk)


if __name__ == "__main__":
    harness.run(main)

#!/usr/bin/env -S python3 -B
"""Kills the browser soon after each kind of move, and checks that the move is still there."""

import time

import chromium
import harness
from games import strung, unfinished_game
from steps import open_game


def read_game(tab):
    return " ".join(tab.texts(".charm, .paper"))


def expect_shown(tab, text):
    deadline = time.monotonic() + 20
    while text not in (shown := read_game(tab)):
        assert time.monotonic() < deadline, f"{text!r} isn't in {shown!r}."
        time.sleep(0.05)


def find_a_word(tab):
    tab.click("T sun", "E heart", "A star", "Ring it")


def have_a_birthday(tab):
    tab.click_first(".sticky .primary", ".offer", ".gap")
    tab.click("Add the charm")


def take_it_back(tab):
    tab.click("Take back this birthday")


def close_the_clasp(tab):
    tab.click("Close the clasp and listen", "Close it")


def start_over(tab):
    tab.click("Start over", "Begin again")


def test_every_move_outlasts_a_crash(address, disk):
    charms = strung("tea" + "q" * 17)
    charms.insert(0, charms.pop())  # So the first gap doesn't part TEA.
    game = unfinished_game(charms, offers="qxz")
    shown = ""
    moves = (find_a_word, have_a_birthday, take_it_back, have_a_birthday, close_the_clasp, start_over)
    for move in moves:
        with chromium.launch(address, disk) as browser:
            tab = open_game(browser, game, is_on_disk=True)
            expect_shown(tab, shown)
            print(move.__name__, flush=True)
            move(tab)
            time.sleep(2)
            tab.finish_writes()
            shown = read_game(tab)

    # The record only shows at the end of a game that falls short of it.
    with chromium.launch(address, disk) as browser:
        # Without `game`, the stand-in is a random new game, which may look like the saved one.
        tab = open_game(browser, game, is_on_disk=True)
        expect_shown(tab, shown)
        for _ in range(18):
            have_a_birthday(tab)
        tab.click("Close the clasp and listen")
        if "Stuck?" in read_game(tab):
            tab.click("Close it")
        expect_shown(tab, "Your longest medley had 1 word.")


def main(address):
    with chromium.new_disk() as disk:
        test_every_move_outlasts_a_crash(address, disk)


if __name__ == "__main__":
    harness.run(main)

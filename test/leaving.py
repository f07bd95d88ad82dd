#!/usr/bin/env -S python3 -B
"""Leaves the built page while it's playing, comes back by Back, and listens in real time.

The page tests can't, since their Back loads the page afresh. A browser keeps it, sound and all.
"""

import os
import signal
import threading
import time
from concurrent.futures import ThreadPoolExecutor
from pathlib import Path

import chromium
import harness
from games import fullest_at, fullest_game
from steps import open_game, open_latest

METER = Path(__file__).with_name("meter.js").read_text()

NOTE_FIRST_WORD = """() => void new MutationObserver(() => {
  window.firstWord ??= document.querySelector(".lyric")?.textContent;
}).observe(document.body, { childList: true, subtree: true })"""


def leave_and_come_back(tab, seconds):
    # A browser doesn't keep a page that's in the middle of a save.
    tab.finish_writes()
    tab.browser.send("Page.navigate", tab.session, url=tab.browser.address + "icon.svg")
    tab.browser.wait_for(lambda message: message.get("method") == "Page.loadEventFired")
    time.sleep(seconds)
    tab.call("() => void setTimeout(() => history.back())")
    arrival = tab.browser.wait_for(lambda message: message.get("method") == "Page.frameNavigated")
    assert arrival["params"]["type"] == "BackForwardCacheRestore", arrival


def expect_silence(tab):
    peak = tab.call("meter.peak", 2)
    assert peak == 0, f"The sound reaches {peak}."
    assert tab.texts(".charm-lit, .lyric, .rung, .sounding") == []


def finished_game(browser):
    tab = open_game(browser, fullest_game(), METER, is_still=True)
    tab.wait_for(".paper a")  # It's safe in the box.
    return tab


def game_at_three(browser):
    return open_game(browser, fullest_at(3), METER, is_still=True)


def kept_bracelet_at_ten(browser):
    tab = finished_game(browser)
    open_latest(tab)
    tab.click(*["A year earlier"] * 8)
    assert tab.texts("output") == ["Age 10"]
    return tab


def test_a_medley_stops_and_can_be_played_again(browser, open_it, seconds_away):
    tab = open_it(browser)
    tab.click("Play the medley")
    assert tab.call("meter.peak", 3) > 0.01
    leave_and_come_back(tab, seconds_away)
    expect_silence(tab)

    tab.call(NOTE_FIRST_WORD)
    tab.click("Play the medley")
    assert tab.call("meter.peak", 1) > 0.01
    tab.wait_for(".lyric")
    assert tab.call("() => firstWord") == tab.texts(".kept:not(.found, .regained) li")[0]


def test_any_other_sound_stops_echo_and_all(browser, open_it, *selectors):
    tab = open_it(browser)
    tab.click_first(*selectors)
    assert tab.call("meter.peak", 0.1) > 0.01
    leave_and_come_back(tab, 0.5)
    expect_silence(tab)
    tab.click("T sun")
    assert tab.call("meter.peak", 0.5) > 0.01


CASES = [
    (test_a_medley_stops_and_can_be_played_again, open_it, seconds_away)
    for seconds_away in (35, 2)
    for open_it in (finished_game, kept_bracelet_at_ten)
] + [
    (test_any_other_sound_stops_echo_and_all, *steps)
    for steps in [
        (game_at_three, ".kept li:last-child button"),
        (game_at_three, ".hiding li:last-child button"),
        (game_at_three, ".sticky .primary", ".offer", ".gap", ".paper .primary:enabled"),
        (finished_game, ".charm"),
        (finished_game, "[href='/#box']", ".tile", ".found button"),
    ]
]


def run_case(address, test, *arguments):
    with chromium.launch_on_new_disk(address) as browser:
        # The harness's alarm only reaches the main thread, so each case has a deadline of its own.
        deadline = threading.Timer(240, os.killpg, [browser.process.pid, signal.SIGKILL])
        deadline.start()
        try:
            test(browser, *arguments)
        finally:
            deadline.cancel()


def main(address):
    with ThreadPoolExecutor(4) as pool:
        runs = [(case, pool.submit(run_case, address, *case)) for case in CASES]
    faults = [
        f"{' '.join(getattr(part, '__name__', str(part)) for part in case)}: {it.exception()!r}"
        for case, it in runs
        if it.exception()
    ]
    assert not faults, "\n" + "\n".join(faults)


if __name__ == "__main__":
    harness.run(main)

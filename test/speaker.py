#!/usr/bin/env -S python3 -B
"""Listens to the built page. The page tests can't, since they only see as far as the Speaker port."""

from pathlib import Path

import chromium
import harness
from games import game_with
from steps import open_game

EAR = Path(__file__).with_name("ear.js").read_text()
TAPE_END = 10

# These are the pitches of the first three charms.
T, E, A = 72, 76, 79
KNOCK = 50


def listen_to(browser, letters="tea", found=("ate",)):
    return open_game(browser, game_with(letters, found), EAR)


def expect_scheduled(tab, notes):
    """Each note is its time in milliseconds, and its pitch."""
    scheduled = [tuple(note) for note in tab.call("ear.scheduled")]
    assert scheduled == notes, scheduled


def expect_ringing(tab, start, end, pitches):
    strengths = {pitch: tab.call("ear.strength", pitch, start, end) for pitch in (T, E, A)}
    for pitch, strength in strengths.items():
        assert strength > 0.03 if pitch in pitches else strength < 0.005, (start, strengths)


def expect_silence(tab, start, end):
    peak = tab.call("ear.peak", start, end)
    assert peak == 0, f"The sound reaches {peak} between {start} s and {end} s."


def test_a_tap_rings_its_charm_and_a_refusal_knocks(browser):
    tab = listen_to(browser, "teaq")
    tab.click("T sun")
    tab.call("ear.playUntil", 2)
    tab.click("A star")
    expect_scheduled(tab, [(0, T), (2000, KNOCK)])


def test_a_tune_is_heard_on_its_beats_and_then_dies_away(browser):
    tab = listen_to(browser)
    tab.click("T sun")
    tab.call("ear.playUntil", 4)
    tab.click("ATE")
    expect_scheduled(tab, [(0, T), (4000, A), (4360, T), (4540, E)])
    tab.call("ear.playToEnd")
    expect_ringing(tab, 3.8, 4.0, [])
    expect_ringing(tab, 4.0, 4.36, [A])
    expect_ringing(tab, 4.36, 4.54, [A, T])
    expect_ringing(tab, 4.54, 4.72, [A, T, E])
    expect_silence(tab, 9, TAPE_END)


def test_a_tap_drops_the_rest_of_a_tune_and_lets_its_first_note_ring_on(browser):
    tab = listen_to(browser)
    tab.click("ATE")
    tab.call("ear.playUntil", 0.2)
    tab.click("E heart")
    tab.call("ear.playToEnd")
    expect_ringing(tab, 0.36, 0.72, [A, E])


def test_the_medley_plays_what_lasted_over_the_harp_without_clipping(browser):
    tab = listen_to(browser, "tea" + "q" * 18, found=["tee", "ate", "tea"])
    tab.click("Close the clasp and listen")
    tab.call("ear.playToEnd")
    words = [(2160, T), (2520, E), (2700, E), (3240, T), (3600, E), (3780, A)]
    harp = [(540 * i, pitch) for i, pitch in enumerate([48, 55, 64, 55, 45, 52, 60, 52])]
    chord = [(4320 + 180 * i, pitch) for i, pitch in enumerate([48, 55, 60, 64, 67, 72, 84])]
    expect_scheduled(tab, sorted(words + harp + chord, key=lambda note: note[0]))
    expect_ringing(tab, 3.78, 3.96, [T, E, A])
    assert tab.call("ear.peak", 0, TAPE_END) < 1


def test_a_muted_page_is_silent_even_after_a_reload_until_the_sound_is_turned_on(browser):
    for reloads in (False, True):
        tab = listen_to(browser)
        tab.click("Turn the sound off")
        if reloads:
            tab.load()
        tab.click("ATE")
        tab.call("ear.playUntil", 1)
        tab.click("T sun", "Ring it", "Hint for a word of 3 letters")
        tab.call("ear.playUntil", 6)
        tab.click("Turn the sound on", "E heart")
        tab.call("ear.playToEnd")
        expect_silence(tab, 0, 6)
        expect_ringing(tab, 6, 6.2, [E])


def test_muting_in_either_tab_silences_a_tune_and_its_echo_at_once(browser):
    for is_same_tab in (True, False):
        tab = listen_to(browser)
        muter = tab if is_same_tab else chromium.Tab(browser, tab.profile, EAR)
        tab.click("ATE")
        tab.call("ear.playUntil", 0.4)
        muter.click("Turn the sound off")
        tab.wait_for_button("Turn the sound on")
        tab.call("ear.playToEnd")
        expect_ringing(tab, 0, 0.36, [A])
        expect_silence(tab, 0.4, TAPE_END)


def test_a_tap_wakes_sound_that_the_browser_has_suspended(browser):
    tab = listen_to(browser)
    tab.click("T sun")
    tab.call("ear.putToSleep")
    tab.click("E heart")
    assert tab.call("ear.isAwake")


def test_a_medley_that_the_browser_has_held_up_doesnt_outlast_its_stop_button(browser):
    tab = listen_to(browser, "tea" + "q" * 18, found=["tee", "tea"])
    tab.click("Close the clasp and listen")
    tab.wait_for_button("Stop")
    tab.call("ear.playUntil", 1)
    tab.wait_for_button("Play the medley")
    tab.call("ear.playToEnd")
    expect_silence(tab, 4.5, TAPE_END)


def main(address):
    with chromium.launch_on_new_disk(address) as browser:
        for name, test in globals().items():
            if name.startswith("test_"):
                print(name, flush=True)
                test(browser)


if __name__ == "__main__":
    harness.run(main)

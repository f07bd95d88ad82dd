# Reviews

## 2027-01-08, at 7bc5dc2

Two bugs, both in the offers after taking back more than one birthday. README.md's second question
touches on both, but each breaks a rule that the owner has already given.

Both begin from this new game, L O T, whose first birthday offers S, A, I. Run this in the console of a
browser profile that has never made a move, and reload:

    localStorage.game = `{"seed": 3, "offers": [115, 97, 105], "bracelet": {"charms": [
      {"serial": 0, "letter": 108}, {"serial": 1, "letter": 111}, {"serial": 2, "letter": 116}]}}`

### Bug 1. Taking back a birthday can get different offers for it

- **Input.** Add I between L and O. The second birthday offers L, N, P. Add L in any gap, and take back
  both birthdays. Find all nine words: LOLL, LOOT, LOT, LOTTO, TOLL, TOO, TOOL, TOOT and TOT. Add I
  between L and O again, and press *Turn two*.
- **Right answer.** L, N, P. The ticket "Take back a birthday" (dc4b3a9) says that it must hold that
  "taking back a birthday never gets me different offers for it", unless the word list has changed.
- **What it did.** It offered N, P, A, on the very same bracelet, and said nothing. L was gone.

Mending a gap does it too, with no finds. On T W O (seed 9, offers `[108, 101, 115]`), L between T and W
leads to E, O, L. Have that birthday, take back both, and put L between W and O. That leads to P, O, E.

### Bug 2. *Grow it again* deals other offers, and may never offer the bracelet's own charm

- **Input.** Add S between T and L. The second birthday offers P, R, E. Add R, and take back both
  birthdays. Add S between L and O. The second birthday offers P, R, E again, so add R between L and S.
  Play on to eighteen, close the clasp, open the bracelet in the box, and press *Grow it again*. Add S
  between L and O, as the bracelet's years show, and press *Turn two*.
- **Right answer.** P, R, E, or at least what that bracelet was offered. The jewelry box's ticket
  (0d64e19) says that it "deals the same offers for as long as the player makes the same finds and
  choices". The later ticket says that a birthday that was taken back leaves no trace in a kept bracelet.
- **What it did.** It offered L, A, P, and said nothing. There's no R, so the same choices can't be made.

Of nine random games with 10 to 47 birthdays taken back, eight dealt other offers when grown again, and
four of those came to a birthday that lacked the charm that had been chosen.

### For the owner to decide

I tried each of these. README.md names the first three.

- **One found word ends taking back for good.** Make T E A S, find EAST, and *Take back this birthday*
  is still shown, but refuses. No earlier birthday can be taken back either. So a player who notices
  the wrong gap a word later still has to start over, and the ticket has no such exception.
- **A save with one damaged word is given up whole.** The page says so and shows the first bracelet, and
  the next find replaces the game. The old text is set aside, but the page can't bring it back.
- **Two tabs that ring a word at the same instant keep only one of the two,** five times of five, with no
  warning. One player is unlikely to manage it.
- **A double click takes back two birthdays,** and the message only names the second charm. The player has
  to remember the first one's letter and gap.
- **A second tap can close the clasp.** At 844×390, *Close the clasp and listen* appears where *Add the
  charm* was, and asks nothing if no word is hiding. A quick double tap is ignored, but taps half a second
  apart finished the game, and then the last birthday can't be taken back.

### Tried, and found nothing

All of this was on the built page, in Chromium. I didn't listen to it, or crash the browser.

- Those nine games, with reloads, against a separate speller: the kept, lost and hiding words, every gap's
  counts for the chosen charm, each warning, and all nineteen years in the box and through a link.
- Three games from the release before taking back, each taken from fourteen back to three. Every birthday
  had its old offers.
- Names with 24 and 25 family emoji, markup, Arabic, a NUL, half a surrogate pair and 719 or 721 bytes,
  through a reload and a link. Links that were empty, badly escaped or a megabyte long.
- Keys under a dialog, Back under a dialog, and a browser that refuses storage.
- That charms, gaps and buttons can be reached at ten screen sizes, from 320×568 to 1920×1080.

## 2027-01-08, a second review, at 1f46566

This looked where the first didn't: real-time sound, leaving the page, crashes, touch and the box on a
phone. It found two small bugs, and no lost data. The page hasn't changed, so bugs 1 and 2 still stand.

### Bug 3. After leaving the page and coming back, the medley shows the wrong words, and may have no *Stop*

- **Input.** Finish a game, and press *Play the medley*. A few seconds in, go to another page in the same
  tab. Wait 20 seconds or more, and press the browser's Back.
- **Right answer.** Either the medley has stopped, or it goes on with the word that's sounding shown and
  its charms lit, and with *Stop* on offer. The page shows each word as it's played at any other time.
- **What it did.** The sound went on from where it was left, but the words and lights had jumped ahead by
  the time away. With 86 words and 20 seconds away, they stayed 21 seconds ahead of the sound. With
  20 words and 30 seconds away, the page showed "20 words" and *Play the medley*, as if it were silent,
  while the rest of the medley played at full volume. There was no *Stop*.

### Bug 4. On a small phone on its side, a kept bracelet's words can't be read

- **Input.** Open a bracelet in the box, on a touch screen whose page is 667×331, 640×304 or 740×304.
  Those are common phones on their sides, less a browser's bar.
- **Right answer.** The jewelry box's ticket (0d64e19) says that each age shows "the words that this
  birthday lost and brought back, and the words found that year". They should be readable, if only by
  scrolling the page.
- **What it did.** All of those lists were in a slit 13 pixels high, between the age slider and *Grow it
  again*. It looks empty, and a word is 30 pixels high, so scrolling never shows a whole one. With no bar,
  the slit is 24 pixels at 640×360, and 39 at 667×375. It's fine at 844×390, and upright.

### For the owner to decide

I tried each of these. README.md names the first three.

- **Damage to a kept bracelet's name or gift mark isn't noticed.** With the record edited, "Gran" became
  "Grbn" and the player's own bracelet became "A gift", with no message. No control takes that mark off.
- **A full device can't remove a bracelet.** The page says that the change wasn't saved, and *Try again*
  works once there's room. But the box can't be used to make that room.
- **The list lacks some short, everyday words too,** such as SENSOR, INNATE, NEATEN and ADO. I checked
  those against words.txt.
- **Enter can take back a letter.** Click the charms for TATT, click *Take back a letter*, and press Enter
  to ring TAT. That presses the button again, and leaves TA. The help says that Enter rings the word.
- **The paper's main button is hard to read under the pointer.** *Turn one* and *Keep it* turn from cream
  on purple to cream on gold, which is a contrast of 1.8 to 1.

### Tried, and found nothing

All of this was on the built page, in headless Chromium. I measured the sound, and didn't hear it. Phones
were emulated.

- Killing the browser 0 to 0.3 seconds after closing the clasp. The game, the box and the record always
  agreed, and all three were saved from 0.05 seconds on. Finds outlasted kills with the clock set back.
- A tab that was frozen, or left and returned to by Back, while another found words and renamed or removed
  a bracelet. It caught up, and overwrote nothing.
- Closing the clasp on a full device, and *Try again*. Bringing a damaged bracelet back by its link, then
  opening, reloading and removing the good copy. A link with a tracking query, or with its `=` escaped.
- Quick touches on the same and neighboring charms of 20, at three phone sizes. None was dropped.
- Holding Enter on *Start over*, *Close the clasp and listen* and *Take back this birthday*.
- 2,800 random clicks, keys, words, reloads and gift links, in two tabs. There was no error, and both tabs
  ended with the same game and box as a new one.
- The last birthday with the processor slowed six times. No step took much over a second.

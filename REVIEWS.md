# Reviews

## 2027-01-08, at 7bc5dc2

Two bugs, both in the offers after taking back more than one birthday. README.md's second question
touches on both, but each breaks a rule that the owner has already given.

Both begin from this new game, L O T, whose first birthday offers S, A, I. Run this in the console of a
browser profile that has never made a move, and reload:

    localStorage.game = `{"seed": 3, "offers": [115, 97, 105], "bracelet": {"charms": [
      {"serial": 0, "letter": 108}, {"serial": 1, "letter": 111}, {"serial": 2, "letter": 116}]}}`

### Bug 1. Taking back a birthday can get different offers for it

- **Input.** Add I between L and O. The second birthday offers L, N, P. Add L in any gap, and take back
  both birthdays. Find all nine words: LOLL, LOOT, LOT, LOTTO, TOLL, TOO, TOOL, TOOT and TOT. Add I
  between L and O again, and press *Turn two*.
- **Right answer.** L, N, P. The ticket "Take back a birthday" (dc4b3a9) says that it must hold that
  "taking back a birthday never gets me different offers for it", unless the word list has changed.
- **What it did.** It offered N, P, A, on the very same bracelet, and said nothing. L was gone.

Mending a gap does it too, with no finds. On T W O (seed 9, offers `[108, 101, 115]`), L between T and W
leads to E, O, L. Have that birthday, take back both, and put L between W and O. That leads to P, O, E.

### Bug 2. *Grow it again* deals other offers, and may never offer the bracelet's own charm

- **Input.** Add S between T and L. The second birthday offers P, R, E. Add R, and take back both
  birthdays. Add S between L and O. The second birthday offers P, R, E again, so add R between L and S.
  Play on to eighteen, close the clasp, open the bracelet in the box, and press *Grow it again*. Add S
  between L and O, as the bracelet's years show, and press *Turn two*.
- **Right answer.** P, R, E, or at least what that bracelet was offered. The jewelry box's ticket
  (0d64e19) says that it "deals the same offers for as long as the player makes the same finds and
  choices". The later ticket says that a birthday that was taken back leaves no trace in a kept bracelet.
- **What it did.** It offered L, A, P, and said nothing. There's no R, so the same choices can't be made.

Of nine random games with 10 to 47 birthdays taken back, eight dealt other offers when grown again, and
four of those came to a birthday that lacked the charm that had been chosen.

### For the owner to decide

I tried each of these. README.md names the first three.

- **One found word ends taking back for good.** Make T E A S, find EAST, and *Take back this birthday*
  is still shown, but refuses. No earlier birthday can be taken back either. So a player who notices
  the wrong gap a word later still has to start over, and the ticket has no such exception.
- **A save with one damaged word is given up whole.** The page says so and shows the first bracelet, and
  the next find replaces the game. The old text is set aside, but the page can't bring it back.
- **Two tabs that ring a word at the same instant keep only one of the two,** five times of five, with no
  warning. One player is unlikely to manage it.
- **A double click takes back two birthdays,** and the message only names the second charm. The player has
  to remember the first one's letter and gap.
- **A second tap can close the clasp.** At 844×390, *Close the clasp and listen* appears where *Add the
  charm* was, and asks nothing if no word is hiding. A quick double tap is ignored, but taps half a second
  apart finished the game, and then the last birthday can't be taken back.

### Tried, and found nothing

All of this was on the built page, in Chromium. I didn't listen to it, or crash the browser.

- Those nine games, with reloads, against a separate speller: the kept, lost and hiding words, every gap's
  counts for the chosen charm, each warning, and all nineteen years in the box and through a link.
- Three games from the release before taking back, each taken from fourteen back to three. Every birthday
  had its old offers.
- Names with 24 and 25 family emoji, markup, Arabic, a NUL, half a surrogate pair and 719 or 721 bytes,
  through a reload and a link. Links that were empty, badly escaped or a megabyte long.
- Keys under a dialog, Back under a dialog, and a browser that refuses storage.
- That charms, gaps and buttons can be reached at ten screen sizes, from 320×568 to 1920×1080.

# One Charm Every Birthday

A word game on a charm bracelet, in which every word rings as a little tune. You begin with three
lettered charms, and add one on each of eighteen birthdays. Then the bracelet plays a medley of the
words that you found and that it can still spell. The page synthesizes all of its sound.

It's written in Stet, whose pages are experimental. It has only been tried in Chromium.

    stet run --watch     # serves the page, and needs Node 22.15 or later
    stet test            # runs the tests, a few of which need Chromium
    stet test --scripts  # also hears, measures and crashes the built page, and needs Python 3.10 or later
    stet prove           # proves the claims
    stet release         # writes the site to site/dist

## How to play

- **Spell.** Tap charms or type, then press *Ring it* or Enter. Backspace takes back a letter, and
  Escape clears them. Tap a blank in the diary to uncover a letter and hear that word's tune. While
  letters are waiting, Enter rings them whatever you last clicked. On a button that you've moved to by
  Tab, even a charm, it presses that button.
- **Grow.** Have a birthday whenever you like. Try each of the three charms in any gap, see which
  words it would cost, and add one. Putting a birthday off doesn't change its offers.
- **Take back.** From one to eighteen, *Take back this birthday* takes off the newest charm, with no
  question, unless a word has been found since it came or the clasp is closed. The year before is as you
  left it, apart from any letters that were waiting, and its birthday can be taken back in turn. A
  kept bracelet's years and its link show no sign of it.
- **Offers** depend only on the word list, the game's luck, its charms and the words found in earlier
  years. So a birthday that's had again has the same offers if the finds and choices before it are the
  same, and otherwise has those of a game that took the new path from the start.
- **Listen.** At eighteen, find your last words and close the clasp. The medley plays them in the
  order that you found them, and you can tap the charms to join in. Leaving the page stops any sound,
  but switching tabs doesn't. A medley plays on behind a dialog, where *Stop* can't be pressed.

Words have three to nine letters. The list has about 10,000 and was written for this game, so it
lacks some real words, mostly long ones. A letter can be on several charms, so a later charm can bring
a lost word back. The browser keeps your game and the length of your longest medley, but not hints.
If a word has two routes, it rings as you tapped it, and every replay uses the first. If another tab
changes the game while you decide to replace it or close the clasp, you're told to try again.

## The jewelry box

- **Keep.** A finished game goes in the box once, and stays until you remove it, which needs a yes and
  leaves the record alone. The box has no limit, and lists the latest arrival first. The page says if
  a bracelet can't be saved or read, and the others still work. One that can't be read stays in the box.
- **The same game** has the same seed, charms and finds, in the same order and at the same ages. The
  box holds one copy of it, with the name and the gift's mark of whichever came first.
- **Name.** A name is trimmed, and has up to 24 characters as a reader would count them, and 720
  bytes. A longer one is refused, and a blank one brings back the default, such as "The TEA bracelet".
- **Look back.** Each age shows its bracelet, its finds and its medley, and the words that its birthday
  lost and brought back, as the warning listed them. The newest charm is marked, except at age 0.
- **Give.** A link holds the whole bracelet and its name after the `#`, so no server sees it. For 200
  finds it has under 2,000 characters. One that's cut short, is unfinished or breaks a save's rules is
  refused. A gift only goes in the box by *Keep it*, and never counts toward the record.
- **Grow it again.** This begins a game with the same first charms and luck, and no finds or hints. It
  asks first, unless the game that it replaces is finished and safe in the box.

Nothing else that's done in the box changes the game in progress.

## The rules, and how they're checked

The proofs cover the game's rules. What the page draws, that it hands those rules the right values, and
the reason that it gives for refusing a tap, a word or a take-back are only tested. No proof rules out
a move that stops with an error.

| | Proved | Where the proof stops |
|-|-|-|
| Taps | A tap is accepted exactly when it's the first, or is on the last charm or its neighbor, up to nine letters. The word is the tapped charms' letters, in order. A word counts as spellable exactly when it can be tapped out. | |
| Keys | A typed letter is added exactly when the longer word can be spelled, up to nine letters. Otherwise nothing changes, and the right reason is given. The earlier letters stay on their charms whenever a matching charm is in reach. | Which of two matching charms it picks is only tested. |
| Finds | A word is added exactly when it's listed, spellable, new and at least three letters, and the game isn't finished. A game never forgets or reorders a find. A find is kept if it can be spelled now, and otherwise lost. The hiding words are exactly the listed, spellable ones that haven't been found. | Nothing checks that the list is good English. |
| Birthdays | A birthday adds one offered charm in the chosen gap, and old charms never change order. Its warning has exactly the found words that would be lost and that would come back, and the exact number of new ones. | |
| Offers | A birthday offers three different letters, and offers one that opens no new word only if every letter that opens one is offered too. A fresh draw takes the three best, by the new words that each opens in its best gap, times a random number. | That a new birthday is dealt that draw, and that draws vary, are only tested. The offers in a save are trusted, if they're three different letters. |
| Taking back | It's allowed exactly when the child is at least one, the game isn't finished and no word has been found at this age. It takes off the newest charm and no other, and changes no find and no earlier year. Straight after a birthday, it restores the charms and the offers. Two games with the same luck, charms and earlier years' finds have the same offers, whatever either took back. | The proofs that offers are the same leave out any in a save that were edited by hand, drawn from another word list, or had strayed (below). |
| The end | A game can be finished at eighteen and no sooner, and no word, birthday or take-back changes it after that. | |
| Tunes | No two charms have the same chime. A spellable word's tune is the chimes of charms that spell it, one for each letter, in order. | That a word rings on the charms that you just tapped is only tested, and so is the rhythm. |
| The medley | Apart from the harp, it's exactly the tunes of the found words that can still be spelled, each once, in the order that they were found. No two letters start together. | The harp's notes, and that each word starts a bar, are only tested. |
| Asking first | Starting over and removing a bracelet each need a yes. So does *Grow it again*, unless the game that it replaces is finished. | A yes to any question would satisfy the proof, which doesn't rule out erasing by some other way, and relies on Stet's experimental model of a page. That starting over, growing again and closing the clasp only touch the game that you saw is only tested. No proof or test checks that *Grow it again* asks about a finished game that isn't safe in the box. |
| Growing again | The new game has the same first charms and luck, and no finds. So the same finds and choices get the same offers, as above. | That it has no hints is only tested. |
| Looking back | A birthday's lost and returning words are exactly those in its warning, whatever is found or added later. A year has exactly the finds of that age, and its medley has the finds so far that it could spell, in order. The last year's charms and medley are the game's own. | That a year marks the right charm is only tested. |
| The box | It lists exactly the bracelets that can be read and pass a check for damage, latest first. A game goes in exactly when the box doesn't list it already. It goes in unchanged, as the latest, and never in the place of another, even a damaged one. Renaming changes only the name. | That the check notices damage is only tested. It covers the game, and not its name or its mark as a gift. |
| Links | A link reads back as exactly the game and the name that it was made from. Any link that's accepted holds a finished game that keeps to a save's rules, which are below. | A link's length, and that one that's been cut or mistyped is refused, are only tested. A link can be made by hand, so it doesn't show that its game was played. |

These are checked each time that a save is read, and it's proved that play never breaks them:

- The bracelet has 3 to 21 charms, each with its own number. There are offers until eighteen, and
  only then can the game be finished.
- Each find is a listed word that the bracelet could spell at the age when it was found. None is
  repeated, from a later age, or out of order.

If a save fails, the page says so and shows a stand-in, whose first move replaces it. So **don't remove
a word from words.txt,** since that would cost anyone who had found it their game, their kept bracelet
and its links. saved/ has a copy of the list, and `stet check` stops at any change to its words. If
you've only added some, run the `stet accept … :same` that it prints.

Moves and the record are saved in the storage area `:unsent`, which outlasts a crash. The stand-in
comes from `:local`, which has the first bracelet that this browser was dealt, or the game that a
release without `:unsent` saved. Rolling back to such a release shows that game, and moves that are
made there are ignored once `:unsent` has one. If neither can be read, each reload deals new charms.

An earlier release dealt a birthday its first offers even after the years before it had been played
differently. **A game that strayed in that way isn't put right.** It opens with its charms, finds and
waiting offers, and so do its kept bracelet and its link. But taking back to a birthday that strayed, or
growing the bracelet again, deals the offers of its path, which may lack the charm that was chosen.

The box has a record for each bracelet, under a fingerprint of its game. Removing one leaves a small
mark there, so on a device that's quite full even that can't be saved, and the page says so. Saved
boxes depend on the fingerprint, and given links on their format, so a test pins each of those.

These are only tested:

- All else that the page shows and does. One test plays all eighteen years, and compares each warning
  with what then happens, and the medley with the words that are left.
- What comes out of the speaker. test/speaker.py records the built page's Web Audio, on a clock that
  the test moves. It checks each note's pitch and time, that a tap cuts a tune short, and that a muted
  page is silent, echo and all. It also holds a medley's sound up, and checks that the rest is dropped
  when *Stop* goes. test/leaving.py leaves the page during each kind of sound, comes back by Back, and
  listens in real time. No test uses a real sound device.
- Saving. test/crash.py kills Chromium after each kind of move, and reads the game back.
  test/full_box.py does the same to a box of over 100 bracelets, with over 200 finds each.
- The rules for names, that a gift leaves the record alone, and that the box leaves the game alone.
- The layout on a phone. test/layout.py checks on every screen, at thirteen sizes, that each word and
  button on the paper can be scrolled wholly into sight. It leaves out the dialogs. A kept bracelet or a
  gift has room for three rows of words, and the game for two. On a small phone on its side, a kept
  bracelet's buttons come after its words.
- Contrast. test/contrast.py checks on every screen that the words on each button that can be pressed
  have at least 4.5 to 1, at rest, under the pointer, focused and pressed.
- Two tabs on one game. If two tabs save within a few hundredths of a second of each other, one change
  may be lost, since a browser has no lock on its storage.

## The code

It's all in site/src, apart from the scripts in test/.

| Part | Files |
|-|-|
| Rules | bracelet, trail, game, offers, links, dictionary and words.txt |
| The box's rules | heirlooms, names and history, and gift and find_code for a link |
| Sound | music composes, synth makes the samples, and speaker plays them |
| State | play has the game, party has a birthday's choice and takes one back, box has the kept bracelets, screen has what's showing, and chimes has what's ringing |
| Views | app, then spelling and diary, birthday and birthday_card, and finale, each on stage |
| The box's views | box_list, then opened, with its album, rename and give |

The page uses Stet's look, icons and dialogs. It leaves out extra/sortable, since old charms must
never be reordered; widgets/shortcuts, since the letter keys are typing and not commands;
extra/data_table, since the box is a tray of pictures in a fixed order; widgets/tabs, since nineteen
ages fit a phone better as a slider; and widgets/toasts, since the answer to a word belongs in the
middle of the bracelet, where you're looking, and a failed save has to show until it's mended.

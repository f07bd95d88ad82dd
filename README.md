# One Charm Every Birthday

This is a word game on a charm bracelet, in which every word rings as a little tune. You begin with
three lettered charms, and spell words by stepping between neighbors. On each of eighteen birthdays you
add a charm, which opens new words but parts two old neighbors. At the end, the bracelet plays a medley
of the words that you found and that it can still spell. The aim is to make that medley long.

It's a web page that synthesizes all of its sound, and keeps your game in your browser.

## Start it

You need Stet, which is the language that it's written in, and Node 22.15 or later. Run this in the
project's folder, and open <http://127.0.0.1:8080>.

    stet run --watch

## Play a first year

A new game's charms are dealt at random. To get the ones in this example, open the address below, which
shows a finished bracelet. Press *Grow it again*, and then *Replace it*, which ends any game that you had.

    http://127.0.0.1:8080/#gift=hN8wKrXBxensQEkADHgADIsADJ6BqTi1ArQWObUAGHQBGGUCGGEDGHMEGGwFGGUGGG0HGHAIGHAJGGUKGGULGGIMGGUNGGUOGGUPGGUQGG0RGGUSGHATGHMUGG0Da3e6791d

1. You have a newborn's bracelet, with T, E and A. The diary beside it shows five words still hiding.
2. Tap T, E and A, and press *Ring it*. You hear the tune, and the page says "TEA is a new word!"
3. Type EAT and press Enter, and then do the same for ATE. The bracelet is a loop, so A is next to T.
4. Press *Turn one*. You're offered S, L and M.
5. Choose S, and then the gap between A and T. The card warns that you would lose EAT and ATE, and says
   that there would be three new words to find.
6. Press *Add the charm*. The bracelet is now T, E, A, S, and the diary strikes out EAT and ATE.
7. Spell EAST, which is one of the new words. Your medley so far is TEA and EAST.

Carry on in the same way. At eighteen, find your last words, and press *Close the clasp and listen*.

## The rules, and how each is checked

A rule that's **proved** holds for every input. One that's **only tested** has been tried on chosen or
random cases. The proofs cover the game's rules, and not the page around them. So these are only tested
throughout: what the page shows and does, that it hands the rules the right values, and the reason that it
gives for refusing a tap, a word or a take-back. No proof rules out a move that stops with an error.

### Spelling

These are proved:

- A tap is accepted exactly when it's the first, or is on the last charm or its neighbor, up to nine
  letters. The word is the tapped charms' letters, in order.
- A word counts as spellable exactly when it can be tapped out.
- A typed letter is added exactly when the longer word can be spelled, up to that same length. Otherwise
  nothing changes, and the right reason is given. The earlier letters stay on their charms whenever a
  matching charm is in reach.
- A word is found exactly when it's listed, spellable, new and at least three letters long, and the game
  isn't finished. A game never forgets or reorders a find.
- A find is kept if it can be spelled now, and is otherwise lost. A letter can be on several charms, so a
  later charm can bring a lost word back.
- The hiding words are exactly the listed, spellable ones that haven't been found.

These are only tested:

- *Ring it* rings the waiting letters, Backspace takes one back, and Escape clears them.
- Enter rings the waiting letters, whatever you last clicked. It presses a button instead, even a charm,
  if you moved to that button by Tab, or if no letters are waiting.
- A typed letter that's on two charms picks one that carries the word on.
- Tapping a blank in the diary uncovers a letter as a hint, and plays that word's tune.

### Birthdays

These are proved:

- A birthday adds one offered charm in the chosen gap, and old charms never change order.
- Its warning has exactly the found words that would be lost and that would come back, and the exact
  number of new ones.
- It offers three different letters. It offers one that opens no new word only if every letter that opens
  one is offered too.
- A fresh draw takes the three best letters, by the new words that each opens in its best gap, times a
  random number.
- Offers depend only on the word list, the game's luck, its charms and the words found in earlier years.
  So a birthday that's had again has the same offers if the finds and choices before it are the same, and
  otherwise has those of a game that took the new path from the start.

The proofs leave out offers in a save that were edited by hand, were drawn from another word list, or have
[strayed](#old-saves). A save's offers are trusted if they're three different letters.

These are only tested:

- You can have a birthday whenever you like, and try each charm in any gap before you add one. Putting a
  birthday off doesn't change its offers.
- A new birthday is dealt that fresh draw, and draws vary.

### Taking back a birthday

These are proved:

- It's allowed exactly when the child is at least one, the game isn't finished and no word has been found
  at this age.
- It takes off the newest charm and no other, and changes no find and no earlier year. Straight after a
  birthday, it restores the charms and the offers.

These are only tested:

- *Take back this birthday* asks no question. The year before is as you left it, apart from any letters
  that were waiting, and its birthday can be taken back in turn.
- A kept bracelet's years and its link show no sign of it.

### Tunes and the medley

These are proved:

- No two charms have the same chime. A spellable word's tune is the chimes of charms that spell it, one
  for each letter, in order.
- A game can be finished at eighteen and no sooner. No word, birthday or take-back changes it after that.
- Apart from the harp, the medley is exactly the tunes of the found words that can still be spelled, each
  once, in the order that they were found. No two letters start together.

These are only tested:

- If a word has two routes, it rings as you tapped it, and every replay uses the first.
- Each tune has a rhythm, each word of the medley starts a bar, and the harp plays its chords beneath.
- A tap cuts a word's tune short, but joins in with the medley.
- A muted page is silent, echo and all.
- If the browser holds a medley's sound up, the rest is dropped when *Stop* goes.
- Leaving the page stops any sound, but switching tabs doesn't.
- A medley plays on behind a dialog, and *Stop* can be pressed once the dialog is closed.

### The jewelry box

A finished game goes in the jewelry box, which is under the gem at the top of the page. These are proved:

- The box lists exactly the bracelets that can be read and that pass a check for damage, latest first.
- A game goes in exactly when the box doesn't list the same one already, which means the same seed, charms
  and finds, in the same order and at the same ages. So the name and the gift's mark are those of whichever
  came first.
- It goes in unchanged, as the latest, and never in the place of another, even a damaged one.
- Renaming changes only the name.
- When you look back at an age, it has exactly the charms and the finds of that age, and its medley has the
  finds so far that it could spell, in order. The last year's charms and medley are the game's own.
- The words that a birthday lost and brought back are exactly those in its warning, whatever is found or
  added later.
- *Grow it again* begins a game with the same first charms and luck, and no finds. So the same finds and
  choices get the same offers.

These are only tested:

- The box has no limit, and a bracelet stays until you remove it. Removing one leaves your record, which
  is the length of your longest medley, alone.
- The check for damage notices a game that has been altered. The page says if a bracelet can't be saved or
  read, and the others still work. One that can't be read stays in the box.
- A name is trimmed, and has up to 24 characters as a reader would count them, and up to 720 bytes. A
  longer one is refused, and a blank one brings back the default, such as "The TEA bracelet".
- Each age marks its newest charm, except at age 0.
- A game that's grown again has no hints. Nothing else that's done in the box changes the game in progress.

### Gifts

*Give this bracelet* makes a link that holds the whole bracelet and its name after the `#`, so no server
sees it. These are proved:

- A link reads back as exactly the game and the name that it was made from.
- Any link that's accepted holds a finished game that keeps to [a save's rules](#saving).

These are only tested:

- A link for 200 finds has under 2,000 characters. One that's been cut short or mistyped is refused.
- If the browser won't copy the link, the page says so, and shows it for you to copy.
- A gift only goes in the box by *Keep it*, and never counts toward your record.

### Asking first

It's proved that starting over and removing a bracelet each need a yes, and that *Grow it again* does
unless the game that it replaces is finished. A yes to any question would satisfy that proof. It doesn't
rule out erasing by some other way, and it relies on Stet's experimental model of a page.

These are only tested:

- *Grow it again* also asks about a finished game that isn't safe in the box.
- Starting over, growing again and closing the clasp only touch the game that you saw. If another tab
  changes it while you decide, you're told to try again.

### Saving

These rules are checked each time that a save is read, and it's proved that play never breaks them:

- The bracelet has 3 to 21 charms, each with its own number. There are offers until eighteen, and only
  then can the game be finished.
- Each find is a listed word that the bracelet could spell at the age when it was found. None is repeated,
  from a later age, or out of order.

These are only tested:

- The browser keeps your game, your record and your box, even through a crash. It doesn't keep hints.
- If a save can't be read or breaks those rules, the page says so and shows a stand-in game, whose first
  move replaces it.
- Two tabs can play one game, and each shows the other's moves.

### The screen

These are only tested:

- At thirteen sizes of screen, most of them phones', each word and button on the paper can be scrolled
  wholly into sight. That test leaves out the dialogs.
- A kept bracelet or a gift has room for three rows of words, and the game for two. On a small phone on
  its side, a kept bracelet's buttons come after its words.
- The words on each button that can be pressed have a contrast of at least 4.5 to 1, whether it's at
  rest, under the pointer, focused or pressed.

## Known limits

- Stet's pages are experimental, and this one has only been tried in Chromium. The phones were emulated,
  and no test uses a real sound device.
- The word list has about 10,000 words and was written for this game, so it lacks some real ones. Most are
  long, but SENSOR, INNATE, NEATEN and ADO are missing too. Nothing checks that it's good English.
- Finding a word fixes that birthday and all the earlier ones for good. *Take back this birthday* still
  shows, but refuses, so a wrong gap that you notice a word later can only be mended by starting over.
- A double click on that button takes back two birthdays, and the message only names the second charm.
- On a phone on its side, *Close the clasp and listen* appears where *Add the charm* was, and it asks
  nothing if no word is hiding. A quick double tap is ignored, but two taps half a second apart finish
  the game.
- A save with one damaged word is given up whole. Its text is set aside, but the page can't bring it back.
- If two tabs save within a few hundredths of a second of each other, one change may be lost with no
  warning, since a browser has no lock on its storage.
- Damage to a kept bracelet's name or its mark as a gift isn't noticed, and no control takes that mark off.
- Removing a bracelet leaves a small mark in the box, so a device that's quite full can't make room that
  way. The page says that the change wasn't saved, and *Try again* works once there's room.
- A link can be made by hand, so it doesn't show that its game was played.

## Working on it

    stet test            # runs the tests, a few of which need Chromium
    stet test --scripts  # also runs the scripts in test/, which need Python 3.10 or later
    stet prove           # proves the claims
    stet release         # writes the site to site/dist

### Old saves

**Don't remove a word from words.txt.** Anyone who had found it would lose their game, their kept bracelet
and its links. saved/ has a copy of the list, and `stet check` stops at any change to its words. If you've
only added some, run the `stet accept … :same` that it prints.

**Don't change a game's fingerprint or a link's format.** The box saves each bracelet under the first, and
links that have been given away are in the second. A test pins each of them.

Moves and the record are saved in the storage area `:unsent`. Until that has a game that can be read, the
game comes from `:local`, which has the first bracelet that this browser was dealt, or the game that a
release without `:unsent` saved. If neither can be read, each reload deals new charms. Rolling back to such
a release shows the game in `:local`, and moves that are made there are ignored once `:unsent` has one.

An old save may have *strayed*, which means that it was dealt offers that its finds and choices don't call
for. It isn't put right. It opens with its charms, finds and waiting offers, and so do its kept bracelet
and its link. But taking back to a birthday that strayed, or growing the bracelet again, deals the offers
of its path, which may lack the charm that was chosen.

### The code

The page is in site/src, and these are its .stet files. A .css file of the same name styles just that
file's views, and the shared styles are in site/.

| Part | Files |
|-|-|
| The game's rules | `game` is one childhood, `bracelet` is the loop of charms, and `trail` is a word being tapped. |
| Words and offers | `dictionary` reads words.txt, `offers` draws the three charms, and `letter_pairs` makes that quick. |
| The box's rules | `heirlooms` says what goes in, `names` what it's called, and `history` what each year held. |
| A link's format | `gift` packs a bracelet, and `find_code` packs each find. |
| Sound | `music` composes, `synth` makes the samples, `speaker` plays them, and `chimes` keeps the page in time. |
| What's saved | `play` has the game in progress, `record` the longest medley, and `box` the kept bracelets. |
| What isn't saved | `letters` has the waiting letters, `hints` the uncovered ones, `party` a birthday's choice, and `notice` the latest message. |
| What the player does | `moves` moves the game on, `questions` asks first, and `keyboard` has every key. |
| The frame | `app` is the page and `screen` picks what it shows, under `masthead`, its `help` and any `troubles`. |
| The game's views | `spelling` goes with `diary` and `confetti`, `birthday` with `birthday_card`, and `finale` ends the game. |
| The box's views | `box_list` is the tray, and `opened` is one bracelet, with its `album`, `rename` and `give_dialog`. |
| Shared views | `stage` and `medley_stage` draw a bracelet, `charm_art` a charm, and `word_list` the lists of words. |
| What the views draw from | `geometry` places the charms, `keepsakes` has each year's charm and story, and `ages` puts an age in words. |

Some code looks like a copy of other code because it's there to check it, so keep each pair apart. That
goes for `new_words` and `forecast`, for `letters_along` and `word_along`, and for the speller in
test/games.py.

The page uses Stet's look, icons and dialogs. It leaves out these parts:

- extra/sortable isn't used, since old charms must never be reordered.
- widgets/shortcuts isn't used, since the letter keys are typing and not commands.
- extra/data_table isn't used, since the box is a tray of pictures in a fixed order.
- widgets/tabs isn't used, since nineteen ages fit a phone better as a slider.
- widgets/toasts isn't used, since the answer to a word belongs in the middle of the bracelet, where
  you're looking, and a failed save has to show until it's mended.

### The tests

Most .tests files are beside the file that they test. Those that cross several files are named for their
subject, and helpers.tests and page_helpers.tests have the games and the steps that they share. play.tests
runs the first year above. It also plays all eighteen years, and compares each warning with what then
happens, and the medley with the words that are left.

The scripts in test/ drive the built page in Chromium, for what the page tests can't reach.

| Script | What it does |
|-|-|
| speaker.py | It records the page's sound on a clock that it moves, and checks each note, muting and stopping. |
| leaving.py | It leaves the page during each kind of sound, comes back by Back, and listens in real time. |
| crash.py | It kills Chromium after each kind of move, and reads the game back. |
| full_box.py | It does the same to a box of over 100 bracelets, with over 200 finds each. |
| copying.py | It gives a bracelet in a browser that refuses to copy. |
| layout.py, contrast.py | They measure every screen. |

They never import each other. harness.py runs each, chromium.py drives the browser, games.py makes the
saves, steps.py has the shared steps, and screens.py visits every screen.

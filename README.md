# One Charm Every Birthday

A word game on a charm bracelet, in which every word rings as a little tune. You begin with three
lettered charms, and add one on each of eighteen birthdays. Then the bracelet plays a medley of the
words that you found and that it can still spell. The page synthesizes all of its sound.

It's written in Stet, whose pages are experimental. It has only been tried in Chromium.

    stet run --watch     # serves the page, and needs Node 22.15 or later
    stet test            # runs the tests, a few of which need Chromium
    stet test --scripts  # also listens to the built page and crashes it, and needs Python 3.10 or later
    stet prove           # proves the claims
    stet release         # writes the site to site/dist

## Questions for the owner

- **Should a birthday be taken back once a word has been found since?** Today it's refused, and the
  page says why. A game never forgets a find, and no find can be from a later age than the child's, so
  one of those rules would have to go. If it's the first, should the word be dropped without a question?
- **Should a birthday keep its offers when the one before it is played differently?** Today it does,
  since taking back must never get different ones, though they were drawn for another bracelet, and
  *Grow it again* may not deal them on the same path. The one exception keeps an older rule: if one of
  them would now open nothing, while a letter that isn't offered would open a word, three are drawn
  afresh.

## How to play

- **Spell.** Tap charms or type, then press *Ring it* or Enter. Backspace takes back a letter, and
  Escape clears them. Tap a blank in the diary to uncover a letter and hear that word's tune.
- **Grow.** Have a birthday whenever you like. Try each of the three charms in any gap, see which
  words it would cost, and add one. Putting a birthday off doesn't change its offers.
- **Take back.** From one to eighteen, *Take back this birthday* takes off the newest charm, with no
  question, unless a word has been found since it came or the clasp is closed. The year before is as you
  left it, apart from any letters that were waiting, and its birthday can be taken back in turn. A
  birthday that's had again has the same offers, and a kept bracelet and its link show no sign of it.
- **Listen.** At eighteen, find your last words and close the clasp. The medley plays them in the
  order that you found them, and you can tap the charms to join in.

Words have three to nine letters. The list has about 10,000 and was written for this game, so it
lacks some real words, mostly long ones. A letter can be on several charms, so a later charm can bring
a lost word back. The browser keeps your game and the length of your longest medley, but not hints.
If a word has two routes, it rings as you tapped it, and every replay uses the first. If another tab
changes the game while you decide to replace it or close the clasp, you're told to try again.

## The jewelry box

- **Keep.** A finished game goes in the box once, and stays until you remove it, which needs a yes and
  leaves the record alone. The box has no limit, and lists the latest arrival first. The page says if
  a bracelet can't be saved or read, and the others still work. One that can't be read stays in the box.
- **The same game** has the same seed, charms and finds, in the same order and at the same ages. The
  box holds one copy of it, with the name and the gift's mark of whichever came first.
- **Name.** A name is trimmed, and has up to 24 characters as a reader would count them, and 720
  bytes. A longer one is refused, and a blank one brings back the default, such as "The TEA bracelet".
- **Look back.** Each age shows its bracelet, its finds and its medley, and the words that its birthday
  lost and brought back, as the warning listed them. The newest charm is marked, except at age 0.
- **Give.** A link holds the whole bracelet and its name after the `#`, so no server sees it. For 200
  finds it has under 2,000 characters. One that's cut short, is unfinished or breaks a save's rules is
  refused. A gift only goes in the box by *Keep it*, and never counts toward the record.
- **Grow it again.** This begins a game with the same first charms and luck, and no finds or hints. It
  asks first, unless the game that it replaces is finished and safe in the box.

Nothing else that's done in the box changes the game in progress.

## The rules, and how they're checked

The proofs are about calls that return. No claim says what the page draws, or that it hands the right
values to these rules.

| | Proved | Where the proof stops |
|-|-|-|
| Taps | Consecutive letters come from neighboring charms, or from a repeated tap on one. Every such tap is accepted, up to nine letters. The word is the tapped charms' letters, in order, and a word counts as spellable exactly when it can be tapped out. | The reason given for refusing a tap is only tested. |
| Keys | A typed letter is added exactly when the longer word can be spelled, up to nine letters. Otherwise nothing changes, and the right reason is returned. The earlier letters stay on their charms whenever a matching charm is in reach. | Beyond that, which of two matching charms it picks is only tested. |
| Finds | A word is added exactly when it's listed, spellable, new and at least three letters, and the game isn't finished. A game never forgets or reorders a find. A find is kept if it can be spelled now, and otherwise lost. The hidden words are exactly the listed, spellable ones that haven't been found. | The reason given for refusing a word is only tested. Nothing checks that the list is good English. |
| Birthdays | A birthday adds one offered charm in the chosen gap, and old charms never change order. The forecast has exactly the found words that would be lost and that would come back, and counts exactly the new ones. The shortcut that it uses never rules out a word that a charm would open. | That the page lists those words before you decide is only tested. |
| Offers | A letter's score is how many new words it opens in its best gap. The three letters drawn differ, and have the highest score times luck when they're drawn. On every birthday of a game, one that opens nothing is offered only if all that open something are too. | That luck varies the offers is only tested. A save's offers are trusted, if they're three different letters. |
| Taking back | It's allowed exactly when the child is at least one, the game isn't finished and no word has been found at this age. It takes off the newest charm and no other, and changes no find and no earlier year. Straight after a birthday, it restores the charms and the offers. Until the clasp closes, a birthday has its first offers however you come back to it, unless they'd break the last rule under Offers. A finished game keeps none of them. | The claims on offers leave out a year whose offers were written by hand or drawn from another word list. That a save from before this feature gets its old offers is only tested, and so are the message and the reason for a refusal. |
| The end | A game can be finished at eighteen and no sooner, and no word or birthday changes it after that. | That it's the game you were asked about is only tested. |
| Tunes | No two charms have the same pitch and voice. A spellable word's tune is the chimes of charms that spell it, one for each letter, in order. | That a word rings on the charms that you just tapped is only tested, and so is the rhythm. |
| The medley | Apart from the harp, it's exactly the tunes of the found words that can still be spelled, each once, in the order that they were found. No two letters start together. | The harp's notes, and that each word starts a bar, are only tested. |
| Starting over | The page only calls `start_over` after a yes in a dialog, and `grow_again` after a yes or on a finished game. | It relies on Stet's experimental model of a page, accepts a yes to any question, and doesn't rule out other code that replaces the save. That it only erases the game you were asked about is tested. |
| Growing again | The new game has the same first charms and seed, and no finds. | That it deals the same offers, and has no hints, is only tested. |
| Looking back | A birthday's lost and returning words are exactly its forecast's, and no later find or birthday changes them. A year has exactly the finds of that age, and its medley has those so far that it could spell, in order. The last year's charms and medley are the game's own. | That a year marks the right charm is only tested. |
| The box | It lists exactly the readable bracelets that match their fingerprints, latest first. A game is admitted exactly when no listed one equals it. It goes in unchanged, as the latest, and never in the place of another, even a damaged one. Renaming changes only the name. The page only calls `box.remove` after a yes in a dialog. | That a fingerprint shows damage is only tested. The claim on removing has the same limits as the one on starting over. |
| Links | A link reads back as exactly the game and the name that it was made from. Any that's accepted holds a finished game that keeps to a save's rules. | Its length, and that one that's cut or altered is refused, are only tested. |

These are checked each time that a save is read, and it's proved that play never breaks them:

- The bracelet has 3 to 21 charms, each with its own number. There are offers until eighteen, and
  only then can the game be finished.
- Each find is a listed word that the bracelet could spell at the age when it was found. None is
  repeated, from a later age, or out of order.

If a save fails, the page says so and shows a stand-in, whose first move replaces it. So **don't remove
a word from words.txt,** since that would cost anyone who had found it their game, their kept bracelet
and its links. saved/ has a copy of the list, and `stet check` stops at any change to its words. If
you've only added some, run the `stet accept … :same` that it prints.

Moves and the record are saved in the storage area `:unsent`, which outlasts a crash. The stand-in
comes from `:local`, which has the first bracelet that this browser was dealt, or the game that a
release without `:unsent` saved. Rolling back to such a release shows that game, and moves that are
made there are ignored once `:unsent` has one. If neither can be read, each reload deals new charms.

A save holds the first offers of each birthday that's been had. An older save lacks them, and a rollback
drops them, so those are drawn again from the seed. In an older save they come out the same, so long
as the word list hasn't changed.

The box has a record for each bracelet, under a fingerprint of its game. Removing one leaves a small
mark there, so on a device that's quite full even that can't be saved, and the page says so. Saved
boxes depend on the fingerprint, and given links on their format, so a test pins each of those.

These are only tested:

- All else that the page shows and does. One test plays all eighteen years, and compares each warning
  with what then happens, and the medley with the words that are left.
- What comes out of the speaker. test/speaker.py records the built page's Web Audio, on a clock that
  the test moves. It checks each note's pitch and time, that a tap cuts a tune short, and that a muted
  page is silent, echo and all. No test uses a real sound device.
- Saving. test/crash.py kills Chromium after each kind of move, and reads the game back.
  test/full_box.py does the same to a box of over 100 bracelets, with over 200 finds each.
- The rules for names, that a gift leaves the record alone, and that the box leaves the game alone.
- Two tabs on one game, and the layout on a phone. If two tabs save within a few hundredths of a second
  of each other, one change may be lost, since a browser has no lock on its storage.

## The code

It's all in site/src, apart from the scripts in test/.

| Part | Files |
|-|-|
| Rules | bracelet, trail, game, offers, links, dictionary and words.txt |
| The box's rules | heirlooms, names and history, and gift and find_code for a link |
| Sound | music composes, synth makes the samples, and speaker plays them |
| State | play has the game, party has a birthday's choice and takes one back, box has the kept bracelets, screen has what's showing, and chimes has what's ringing |
| Views | app, then spelling and diary, birthday and birthday_card, and finale, each on stage |
| The box's views | box_list, then opened, with its album, rename and give |

The page uses Stet's look, icons and dialogs. It leaves out extra/sortable, since old charms must
never be reordered; widgets/shortcuts, since the letter keys are typing and not commands;
extra/data_table, since the box is a tray of pictures in a fixed order; widgets/tabs, since nineteen
ages fit a phone better as a slider; and widgets/toasts, since the answer to a word belongs in the
middle of the bracelet, where you're looking, and a failed save has to show until it's mended.

# One Charm Every Birthday

A word game on a charm bracelet, in which every word rings as a little tune. You begin with three
lettered charms, and add one on each of eighteen birthdays. Then the bracelet plays a medley of the
words that you found and that it can still spell. The page synthesizes all of its sound.

It's written in Stet, whose pages are experimental. It has only been tried in Chromium.

    stet run --watch    # serves the page, and needs Node 22.15 or later
    stet test           # runs the tests, a few of which need Chromium
    stet prove          # proves the claims
    stet release        # writes the site to site/dist

## How to play

- **Spell.** Tap charms or type, then press *Ring it* or Enter. Backspace takes back a letter, and
  Escape clears them. Tap a blank in the diary to uncover a letter and hear that word's tune.
- **Grow.** Have a birthday whenever you like. Try each of the three charms in any gap, see which
  words it would cost, and add one. Putting a birthday off doesn't change its offers.
- **Listen.** At eighteen, find your last words and close the clasp. The medley plays them in the
  order that you found them, and you can tap the charms to join in.

Words have three to nine letters. The list has about 10,000 and was written for this game, so it
lacks some real words, mostly long ones. A letter can be on several charms, so a later charm can bring
a lost word back. The browser keeps your game and the length of your longest medley, but not hints.

## The rules, and how they're checked

These are proved, for calls that return:

- Consecutive letters come from neighboring charms, or from a repeated tap on one. Every such tap is
  accepted, up to nine letters, and a word counts as spellable exactly when it can be tapped out.
- A word is added to your finds exactly when it's listed, spellable, new and at least three letters.
- A birthday adds one offered charm in the chosen gap. Old charms never change order.
- The forecast of lost words has exactly the found words that can be spelled before the charm is
  added and not after. The same goes for words that would come back.
- There are at most eighteen birthdays, and a game can't be finished before the last.
- No two charms have the same pitch and voice. A spellable word's tune has one note for each letter.
- Once the letters are scored, one that opens no word is never chosen over one that opens some.
  Scoring them, and offering the three that were chosen, is only tested.

That the three offers differ is checked each time they're drawn.

These are only tested:

- All that the page shows and does, including that it lists the forecast's words before you decide.
  One test plays all eighteen years, and compares each warning with what then happens.
- The counts of hidden words, and of the words that a charm would open.
- Which notes a tune has, and that the medley has just the words that lasted, in order.
- That chimes are in tune. Web Audio is run in Chromium, but no test listens to what comes out.
- Saving, damaged saves, two tabs on one game, and the layout on a phone.

## The code

It's all in site/src.

| Part | Files |
|-|-|
| Rules | bracelet, trail, game, offers, links, dictionary and words.txt |
| Sound | music composes, synth makes the samples, and speaker plays them |
| State | play has the game, party has a birthday's choice, and chimes has what's ringing |
| Views | app, then spelling and diary, birthday and birthday_card, and finale, each on stage |

The page uses Stet's look, icons and dialogs. It leaves out extra/sortable, since old charms must
never be reordered; widgets/shortcuts, since the letter keys are typing and not commands; and
widgets/toasts, since the answer to a word belongs in the middle of the bracelet, where you're looking.

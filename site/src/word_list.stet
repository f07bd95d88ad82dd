// The lists of words on the paper.
import ./chimes
import ./game { Find }

// A heading with a count, over a list of words. The children are the list's items.
pub view WordList(title: Str, count: Int, children: view(), when_empty: Str = "", ...section) {
  <section ...>
    <h3>"{title} " <span class="count">{count}</span></h3>
    if count == 0 { <p class="aside">{when_empty}</p> } else { <ul class="words">children()</ul> }
  </section>
}

// Each word is a button that plays its tune, and it lights up while that's sounding.
pub view Tunes(
  heading: Str,
  finds: [Find],
  on.ring: Text,
  when_empty: Str = "No words.",
  ...section,
) {
  <WordList title={heading} count={finds.size} when_empty={when_empty} ...>
    for find in finds {
      <li>
        <button
          class="plain tag"
          class.sounding={chimes.cue?.word == find.word}
          on.click={on.ring(find.word)}
        >
          {find.word.upper_ascii()}
        </button>
      </li>
    }
  </WordList>
}

// These have been lost, so they're struck through. With none, there's no heading either.
pub view LostWords(heading: Str, finds: [Find]) {
  if finds.is_empty() { return }

  <WordList class="lost" title={heading} count={finds.size}>
    for find in finds { <li class="tag"><s>{find.word.upper_ascii()}</s></li> }
  </WordList>
}

// A forecast's words can't be played and aren't struck through, since nothing has happened yet.
pub view ForecastWords(heading: Str, finds: [Find], when_empty: Str = "", ...section) {
  <WordList title={heading} count={finds.size} when_empty={when_empty} ...>
    for find in finds { <li class="tag">{find.word.upper_ascii()}</li> }
  </WordList>
}

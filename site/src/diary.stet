// The page beside the bracelet, which lists the words that are hiding, kept and lost.
import icons { Icon }
import ./ages
import ./bracelet { last_age }
import ./hints
import ./keepsakes
import ./letters
import ./moves
import ./party
import ./play
import ./questions { ask_to_finish }
import ./word_list { LostWords, Tunes, WordList }

pub view Diary() {
  age = play.current.age()

  <aside class="paper" aria-label="Diary">
    <header>
      <div class="year">
        <h2>{ages.name(age)}</h2>
        if age > 0 {
          <button class="link" on.click={moves.take_back()}>"Take back this birthday"</button>
        }
      </div>
      <p>{keepsakes.story(age)}</p>
    </header>
    <div class="sheet">
      <HiddenWords/>
      <Tunes
        class="kept"
        heading="On the bracelet"
        finds={play.kept.reversed()}
        when_empty="Words that you find go here. Those that last until eighteen become your medley."
        on.ring={letters.replay(value)}
      />
      <LostWords heading="Lost along the way" finds={play.lost}/>
    </div>
    <footer class="sticky">
      if age < last_age {
        <button class="primary" on.click={party.begin()}>
          <Icon name={icons.cake}/>"Turn {ages.name(age + 1).lower_ascii()}"
        </button>
      } else {
        <button class="primary" on.click={await ask_to_finish()}>
          <Icon name={icons.music}/>"Close the clasp and listen"
        </button>
      }
    </footer>
  </aside>
}

view HiddenWords() {
  <WordList
    class="hiding"
    title="Still hiding"
    count={play.hidden.size}
    when_empty="You’ve found every word that these charms can spell."
  >
    for word in play.hidden.sorted_by(word => word.size) { <li><Blank word={word}/></li> }
  </WordList>
  if not play.hidden.is_empty() {
    <p class="aside">"Stuck? Tap a blank to uncover a letter."</p>
  }
}

view Blank(word: Str) {
  known = word.first_bytes(hints.uncovered(word)).upper_ascii()
  start = if known.is_empty() { "" } else { " that starts with {known}" }

  <button
    class="plain tag"
    aria-label="Hint for a word of {word.size} letters{start}"
    on.click={hints.uncover(word)}
  >
    {known + "•".repeat(word.size - known.size)}
  </button>
}

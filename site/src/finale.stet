// The end of a childhood, when the bracelet plays the words that it can still spell.
import ./box
import ./letters
import ./medley_stage { MedleyStage }
import ./moves
import ./notice
import ./play
import ./questions { ask_to_start_over }
import ./record
import ./word_list { LostWords, Tunes }

pub view FinaleStage() {
  <MedleyStage
    bracelet={play.current.bracelet}
    medley={play.kept}
    caption="to take with you"
    notice={notice.text}
    on.play={moves.show_medley()}
  />
}

pub view Program() {
  <aside class="paper" aria-label="Medley">
    <header>
      <h2>"All grown up"</h2>
      <p>
        "You found {play.current.finds.size.with_noun("word", "words")}, and kept {play.kept.size}."
      </p>
      if box.has_saved(play.current) {
        <p>"It’s safe in " <a href="/#box">"your jewelry box"</a> "."</p>
      }
    </header>
    <div class="sheet">
      <Tunes
        class="kept"
        heading="Your medley"
        finds={play.kept}
        when_empty="No words have lasted, so the harp plays alone. Tap the charms to join in."
        on.ring={letters.replay(value)}
      />
      <Record/>
      <LostWords heading="Lost along the way" finds={play.lost}/>
    </div>
    <footer>
      <button class="primary" on.click={await ask_to_start_over()}>"Begin a new bracelet"</button>
    </footer>
  </aside>
}

view Record() {
  if record.longest_medley > play.kept.size {
    <p class="aside">
      "Your longest medley had {record.longest_medley.with_noun("word", "words")}."
    </p>
  } else if not play.kept.is_empty() {
    <p class="aside">"That’s your longest medley yet."</p>
  }
}

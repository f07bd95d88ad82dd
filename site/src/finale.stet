// The end of a childhood, when the bracelet plays the words that it can still spell.
import icons { Icon }
import ./box
import ./bracelet { Bracelet }
import ./chimes
import ./game { Find }
import ./geometry { Ring }
import ./music { Cue }
import ./play
import ./questions { ask_to_start_over }
import ./stage { HangingCharm, Middle, Stage }
import ./word_list { LostWords, Tunes }
import ./years

pub view FinaleStage() {
  <MedleyStage
    strand={play.current.bracelet}
    medley={play.kept}
    caption="to take with you"
    notice={play.notice}
    on.play={play.play_medley()}
  />
}

pub view MedleyStage(
  strand: Bracelet,
  medley: [Find],
  caption: Str,
  on.play,
  marks_newest: Bool = false,
  notice: Str = "",
) {
  ring = Ring(strand.size())

  <Stage ring={ring} lit_gaps={sounding_gaps(strand)}>
    for place, charm in strand.charms {
      <HangingCharm
        ring={ring}
        place={place}
        charm={charm}
        look={if marks_newest and charm.serial == strand.size() - 1 { :newest } else { :plain }}
        on.click={chimes.join_in(charm.serial)}
      />
    }
    <Middle>
      <div class="billing">
        if chimes.cue is some(cue) {
          <Lyric cue={cue} medley={medley}/>
        } else {
          <p class="tally">{medley.size.with_noun("word", "words")}</p>
          <p class="caption">{caption}</p>
        }
        <p role="status">{notice}</p>
      </div>
      if chimes.is_medley_playing {
        <button class="ghost" on.click={chimes.stop()}>
          <Icon name={icons.circle_stop}/>"Stop"
        </button>
      } else {
        <button class="primary" on.click={on.play()}>
          <Icon name={icons.play}/>"Play the medley"
        </button>
      }
    </Middle>
  </Stage>
}

fn sounding_gaps(strand: Bracelet) -> List<Int> {
  cue = chimes.cue else return []
  route = strand.route(cue.word) else return []
  strand.gaps_along(route[..cue.index + 1])
}

view Lyric(cue: Cue, medley: [Find]) {
  find = medley.first_where(kept => kept.word == cue.word) else return
  word = cue.word.upper_ascii()

  <p class="lyric"><b>{word.first_bytes(cue.index + 1)}</b>{word[cue.index + 1..]}</p>
  <p class="caption">
    if find.age == 0 {
      "found in the cradle"
    } else {
      "found at {years.name(find.age).lower_ascii()}"
    }
  </p>
}

pub view Program() {
  <aside class="paper" aria-label="Medley">
    <header>
      <h2>"All grown up"</h2>
      <p>
        "You found {play.current.finds.size.with_noun("word", "words")}, and kept {play.kept.size}."
      </p>
      if box.has_saved(play.current) {
        <p>"It’s safe in " <a href="/#box">"your jewelry box"</a> "."</p>
      }
    </header>
    <div class="sheet">
      <Tunes
        class="kept"
        heading="Your medley"
        finds={play.kept}
        when_empty="No words have lasted, so the harp plays alone. Tap the charms to join in."
        on.ring={play.play_word(value)}
      />
      <Record/>
      <LostWords heading="Lost along the way" finds={play.lost}/>
    </div>
    <footer>
      <button class="primary" on.click={await ask_to_start_over()}>"Begin a new bracelet"</button>
    </footer>
  </aside>
}

view Record() {
  if play.longest_medley > play.kept.size {
    <p class="aside">"Your longest medley had {play.longest_medley.with_noun("word", "words")}."</p>
  } else if not play.kept.is_empty() {
    <p class="aside">"That’s your longest medley yet."</p>
  }
}

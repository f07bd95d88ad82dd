// A bracelet that can play its medley, at the end of a game or in an album.
import icons { Icon }
import ./ages
import ./bracelet { Bracelet }
import ./chimes
import ./game { Find }
import ./geometry { Ring }
import ./music { Cue }
import ./stage { HangingCharm, Middle, Stage }

pub view MedleyStage(
  bracelet: Bracelet,
  medley: [Find],
  caption: Str,
  on.play,
  marks_newest: Bool = false,
  notice: Str = "",
) {
  ring = Ring(bracelet.size())

  <Stage ring={ring} lit_gaps={sounding_gaps(bracelet)}>
    for place, charm in bracelet.charms {
      <HangingCharm
        ring={ring}
        place={place}
        charm={charm}
        look={if marks_newest and charm.serial == bracelet.size() - 1 { :newest } else { :plain }}
        on.click={chimes.join_in(charm.serial)}
      />
    }
    <Middle>
      <div class="billing">
        if chimes.cue is some(cue) {
          <Lyric cue={cue} medley={medley}/>
        } else {
          <p class="tally">{medley.size.with_noun("word", "words")}</p>
          <p class="caption">{caption}</p>
        }
        <p role="status">{notice}</p>
      </div>
      if chimes.is_medley_playing {
        <button class="ghost" on.click={chimes.stop()}>
          <Icon name={icons.circle_stop}/>"Stop"
        </button>
      } else {
        <button class="primary" on.click={on.play()}>
          <Icon name={icons.play}/>"Play the medley"
        </button>
      }
    </Middle>
  </Stage>
}

fn sounding_gaps(bracelet: Bracelet) -> List<Int> {
  cue = chimes.cue else return []
  route = bracelet.route(cue.word) else return []
  bracelet.gaps_along(route[..cue.index + 1])
}

view Lyric(cue: Cue, medley: [Find]) {
  find = medley.first_where(kept => kept.word == cue.word) else return
  word = cue.word.upper_ascii()

  <p class="lyric"><b>{word.first_bytes(cue.index + 1)}</b>{word[cue.index + 1..]}</p>
  <p class="caption">
    if find.age == 0 {
      "found in the cradle"
    } else {
      "found at {ages.name(find.age).lower_ascii()}"
    }
  </p>
}

import widgets/dialog
import ./birthday { BirthdayStage }
import ./birthday_card { BirthdayCard }
import ./charm_art { Paints }
import ./diary { Diary }
import ./finale { MedleyStage, Program }
import ./masthead { Masthead }
import ./party
import ./play
import ./speaker { Speaker, WebSpeaker }
import ./spelling { SpellingStage }

with Speaker = WebSpeaker {}

claim before play.start_over(_) { dialog.confirm returned true }

view Page() {
  <div class="page dark" class.deciding={party.is_on} on.keydown={press(event)}>
    <Paints/>
    <Masthead/>
    if play.is_save_unreadable {
      <p class="unreadable" role="alert">
        "Your saved game couldn’t be read. Try reloading, or play on to replace it with this one."
      </p>
    }
    <main>
      if party.is_on {
        <BirthdayStage/>
        <BirthdayCard/>
      } else if play.current.is_finished {
        <MedleyStage/>
        <Program/>
      } else {
        <SpellingStage/>
        <Diary/>
      }
    </main>
  </div>
}

fn press(event: KeyEvent) {
  if party.is_on {
    if event.key == "Escape" { party.leave() }
  } else if not play.current.is_finished {
    spelling.press(event)
  }
}

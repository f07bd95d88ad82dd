import widgets/dialog
import ./birthday { BirthdayStage }
import ./birthday_card { BirthdayCard }
import ./box_list { BoxList }
import ./charm_art { Paints }
import ./diary { Diary }
import ./finale { MedleyStage, Program }
import ./masthead { Masthead }
import ./party
import ./play
import ./screen
import ./speaker { Speaker, WebSpeaker }
import ./spelling { SpellingStage }
import ./troubles { Troubles }

with Speaker = WebSpeaker {}

claim before play.start_over(_) { dialog.confirm returned true }

view Page() {
  <div class="page dark" class.deciding={party.is_on and screen.current == :game} on.keydown={press(event)}>
    <Paints/>
    <Masthead/>
    <Troubles/>
    <main>
      match screen.current {
        :game => <GameInProgress/>
        :box => <BoxList/>
      }
    </main>
  </div>
}

view GameInProgress() {
  if party.is_on {
    <BirthdayStage/>
    <BirthdayCard/>
  } else if play.current.is_finished {
    <MedleyStage/>
    <Program/>
  } else {
    <SpellingStage/>
    <Diary/>
  }
}

fn press(event: KeyEvent) {
  if screen.current != :game { return }

  if party.is_on {
    if event.key == "Escape" { party.leave() }
  } else if not play.current.is_finished {
    spelling.press(event)
  }
}

import ./birthday { BirthdayStage }
import ./birthday_card { BirthdayCard }
import ./charm_art { Paints }
import ./diary { Diary }
import ./masthead { Masthead }
import ./party
import ./speaker { Speaker, WebSpeaker }
import ./spelling { SpellingStage }

with Speaker = WebSpeaker {}

view Page() {
  <div class="page dark" on.keydown={press(event)}>
    <Paints/>
    <Masthead/>
    <main>
      if party.is_on {
        <BirthdayStage/>
        <BirthdayCard/>
      } else {
        <SpellingStage/>
        <Diary/>
      }
    </main>
  </div>
}

fn press(event: KeyEvent) {
  if party.is_on {
    if event.key == "Escape" { party.leave() }
  } else {
    spelling.press(event)
  }
}

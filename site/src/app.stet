import ./charm_art { Paints }
import ./diary { Diary }
import ./masthead { Masthead }
import ./speaker { Speaker, WebSpeaker }
import ./spelling { SpellingStage }

with Speaker = WebSpeaker {}

view Page() {
  <div class="page dark" on.keydown={spelling.press(event)}>
    <Paints/>
    <Masthead/>
    <main>
      <SpellingStage/>
      <Diary/>
    </main>
  </div>
}

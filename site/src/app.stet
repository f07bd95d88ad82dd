import ./charm_art { Paints }
import ./spelling { SpellingStage }

view Page() {
  <div class="page dark" on.keydown={spelling.press(event)}>
    <Paints/>
    <header class="masthead"><h1>"One Charm " <em>"Every Birthday"</em></h1></header>
    <main>
      <SpellingStage/>
    </main>
  </div>
}

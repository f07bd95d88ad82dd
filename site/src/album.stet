// A finished bracelet that's been opened, which can be stepped through its years.
import icons { Icon }
import ./bracelet { last_age }
import ./chimes
import ./game { Age, Game }
import ./history { Year }
import ./keepsakes
import ./medley_stage { MedleyStage }
import ./music
import ./word_list { LostWords, Tunes }

pub view Album(game: Game, heading: view(), buttons: view()) {
  var age: Age = last_age
  live year = history.look_back(game, @age)

  fn turn_to(next: Age) {
    chimes.stop()
    @age = next
  }

  fn play_word(word: Str) { chimes.play_tune(music.tune(@year.bracelet, word)) }

  <MedleyStage
    bracelet={@year.bracelet}
    medley={@year.medley}
    caption="at age {@age}"
    marks_newest={@age > 0}
    on.play={chimes.play_medley(@year.bracelet, @year.medley)}
  />
  <aside class="paper album" aria-label="Its years">
    <header>heading()</header>
    <Ages age={@age} on.pick={turn_to(value)}/>
    <Memories key={@age} year={@year} on.play={play_word(value)}/>
    <footer class="sticky">buttons()</footer>
  </aside>
}

view Ages(age: Age, on.pick: Age) {
  <div class="ages">
    <output>"Age {age}"</output>
    <button
      class="ghost icon"
      aria-label="A year earlier"
      disabled={age == 0}
      on.click={on.pick(age - 1)}
    >
      <Icon name={icons.chevron_left}/>
    </button>
    <input
      type="range"
      aria-label="Age"
      min="0"
      max={last_age}
      value={age}
      on.input={on.pick(value)}
    />
    <button
      class="ghost icon"
      aria-label="A year later"
      disabled={age == last_age}
      on.click={on.pick(age + 1)}
    >
      <Icon name={icons.chevron_right}/>
    </button>
  </div>
}

view Memories(year: Year, on.play: Text) {
  <div class="sheet">
    <p class="story">{keepsakes.story(year.age)}</p>
    <LostWords heading="This birthday lost" finds={year.lost}/>
    if not year.regained.is_empty() {
      <Tunes
        class="kept regained"
        heading="It brought back"
        finds={year.regained}
        on.ring={on.play(value)}
      />
    }
    <Tunes
      class="kept found"
      heading="Found this year"
      finds={year.found}
      on.ring={on.play(value)}
    />
    <Tunes class="kept medley" heading="The medley" finds={year.medley} on.ring={on.play(value)}/>
  </div>
}

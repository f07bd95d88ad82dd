// The card beside the bracelet on a birthday, which says what a charm would do before it's added.
import ./ages
import ./birthday { neighbors }
import ./bracelet { capital, last_age }
import ./party { Plan }
import ./play
import ./word_list { ForecastWords, WordList }

pub view BirthdayCard() {
  <aside class="paper" aria-label="Birthday card">
    <header>
      <h2>"Happy {ages.ordinal(play.current.age() + 1)} birthday"</h2>
      <p role="status">
        if party.plan is some(plan) {
          "The letter {capital(plan.letter)} would come between {neighbors(plan.gap)}."
        } else {
          "Three little boxes, and you may keep one."
        }
      </p>
    </header>
    // Each plan gets a new sheet, so that its warning isn't already scrolled out of sight.
    <div class="sheet" key={(party.plan?.letter, party.plan?.gap)}>
      if party.plan is some(plan) { <Consequences plan={plan}/> } else { <Guide/> }
    </div>
    <footer>
      <button class="ghost" on.click={party.leave()}>"Not yet"</button>
      <button class="primary" disabled={party.plan is none} on.click={party.confirm()}>
        "Add the charm"
      </button>
    </footer>
  </aside>
}

view Guide() {
  <div class="prose">
    <p>
      "Choose a charm, then try it in any gap. It will open new words, but it also parts two old neighbors for good."
    </p>
    <p>
      "Each gap shows how many words it would "
      <b class="opens">"+ open"</b>
      ", and how many of yours it would "
      <b class="loses">"− lose"</b>
      ". Nothing changes until you add the charm."
    </p>
  </div>
}

view Consequences(plan: Plan) {
  forecast = plan.forecast
  if_nothing_opens = if play.current.age() + 1 < last_age {
    "None yet, though a later charm might use it."
  } else {
    "None, and this is your last charm."
  }

  <ForecastWords
    class="lost"
    heading="You would lose"
    finds={forecast.lost}
    when_empty="Every word on your bracelet is safe."
  />
  if not forecast.regained.is_empty() {
    <ForecastWords class="kept" heading="You would get back" finds={forecast.regained}/>
  }
  <WordList
    class="hiding"
    title="New words to find"
    count={forecast.opened}
    when_empty={if_nothing_opens}
  >
    for _ in 0..forecast.opened { <li class="tag" aria-hidden="true">"?"</li> }
  </WordList>
}

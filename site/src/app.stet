import router
import widgets/dialog
import ./birthday { BirthdayStage }
import ./birthday_card { BirthdayCard }
import ./box
import ./box_list { BoxList }
import ./charm_art { Paints }
import ./diary { Diary }
import ./finale { FinaleStage, Program }
import ./keyboard
import ./masthead { Masthead }
import ./moves
import ./opened { BadLink, GivenBracelet, KeptBracelet }
import ./party
import ./play
import ./screen
import ./speaker { Speaker, WebSpeaker }
import ./spelling { SpellingStage }
import ./troubles { Troubles }

with Speaker = WebSpeaker {}

claim before moves.start_over(_) { dialog.confirm returned true }
claim before moves.grow_again(seen, _) { seen.is_finished or dialog.confirm returned true }
claim before box.remove(_) { dialog.confirm returned true }

// No other file can go around the moves, and replace the game by itself.
claim never uses play.change_as_seen except [moves.save_and_show]

view Page() {
  <div
    class="page dark"
    class.deciding={party.is_on and screen.current == :game}
    on.keydown={keyboard.key_down(event)}
    on.keyup={keyboard.key_up(event)}
    on.pointerdown={keyboard.pointer_down()}
  >
    <Paints/>
    <Masthead/>
    <Troubles/>
    <main>
      match screen.current {
        :game => <GameInProgress/>
        :box => <BoxList/>
        :kept(id) => <KeptBracelet key={id} id={id}/>
        :gift(given) => <GivenBracelet key={router.fragment()} given={given}/>
        :bad_link => <BadLink/>
      }
    </main>
  </div>
}

view GameInProgress() {
  if party.is_on {
    <BirthdayStage/>
    <BirthdayCard/>
  } else if play.current.is_finished {
    <FinaleStage/>
    <Program/>
  } else {
    <SpellingStage/>
    <Diary/>
  }
}

import icons { Icon }
import widgets/dialog
import ./bracelet { last_age }
import ./chimes
import ./help { Help }
import ./play
import ./questions { ask_to_start_over }
import ./screen

pub view Masthead() {
  var shows_help = false

  <header class="masthead">
    <h1>"One Charm " <em>"Every Birthday"</em></h1>
    if screen.current == :game {
      <Candles age={play.current.age()}/>
    } else {
      <a class="button ghost back" href="/"><Icon name={icons.arrow_left}/>"Back to my game"</a>
    }
    <div class="tools">
      <a
        class="button ghost icon"
        href="/#box"
        aria-label="Open the jewelry box"
        title="Jewelry box"
      >
        <Icon name={icons.gem}/>
      </a>
      <button
        class="ghost icon"
        aria-label={if chimes.is_muted { "Turn the sound on" } else { "Turn the sound off" }}
        on.click={chimes.toggle_mute()}
      >
        <Icon name={if chimes.is_muted { icons.volume_x } else { icons.volume_2 }}/>
      </button>
      if screen.current == :game {
        <button class="ghost icon" aria-label="Start over" on.click={await ask_to_start_over()}>
          <Icon name={icons.rotate_ccw}/>
        </button>
      }
      <button class="ghost icon" aria-label="Help" on.click={@shows_help = true}>
        <Icon name={icons.circle_question_mark}/>
      </button>
    </div>
  </header>
  if @shows_help { <Help on.close={@shows_help = false}/> }
  <dialog.ConfirmDialog/>
}

view Candles(age: Int) {
  <div class="candles" role="img" aria-label="{age} of {last_age} birthdays">
    for year in 1..=last_age { <span class="candle" class.burning={year <= age}></span> }
  </div>
}

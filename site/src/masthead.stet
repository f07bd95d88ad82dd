import icons { Icon }
import ./bracelet { last_age }
import ./chimes
import ./play

pub view Masthead() {
  <header class="masthead">
    <h1>"One Charm " <em>"Every Birthday"</em></h1>
    <Candles age={play.current.age()}/>
    <div class="tools">
      <button
        class="ghost icon"
        aria-label={if chimes.is_muted { "Turn the sound on" } else { "Turn the sound off" }}
        on.click={chimes.toggle_mute()}
      >
        <Icon name={if chimes.is_muted { icons.volume_x } else { icons.volume_2 }}/>
      </button>
    </div>
  </header>
}

view Candles(age: Int) {
  <div class="candles" role="img" aria-label="{age} of {last_age} birthdays">
    for year in 1..=last_age { <span class="candle" class.burning={year <= age}></span> }
  </div>
}

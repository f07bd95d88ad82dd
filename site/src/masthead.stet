import icons { Icon }
import ./chimes

pub view Masthead() {
  <header class="masthead">
    <h1>"One Charm " <em>"Every Birthday"</em></h1>
    <div class="tools">
      <button
        class="ghost icon"
        aria-label={if chimes.is_muted { "Turn the sound on" } else { "Turn the sound off" }}
        on.click={chimes.toggle_mute()}
      >
        <Icon name={if chimes.is_muted { icons.volume_x } else { icons.volume_2 }}/>
      </button>
    </div>
  </header>
}

// Says what couldn't be read or saved.
import ./box
import ./play
import ./screen

pub view Troubles() {
  <div class="troubles">
    if play.is_save_unreadable {
      <p class="trouble unreadable" role="alert">
        "Your saved game couldn’t be read. Try reloading, or play on to replace it with this one."
      </p>
    }
    if box.has_failed {
      <p class="trouble" role="alert">
        "The latest changes to your jewelry box couldn’t be saved, and won’t outlast this tab. "
        <button class="link" on.click={box.save_again()}>"Try again"</button>
      </p>
    } else if box.is_unavailable and (play.current.is_finished or screen.current != :game) {
      <p class="trouble" role="alert">
        "Your jewelry box couldn’t be read, so nothing can be kept in it. Try reloading."
      </p>
    }
  </div>
}

// A shower of paper over the stage.

// The confetti is drawn while this runs.
pub action shower() {
  restart if running

  await sleep(3200ms)
}

pub view Confetti() {
  if not shower.running { return }

  <div class="confetti" aria-hidden="true">
    // Stepping by numbers that share no factor with the range scatters the pieces evenly.
    for piece in 0..36 {
      <span style.left="{piece * 37 % 100}%" style.animation-delay="{piece * 173 % 700}ms"></span>
    }
  </div>
}

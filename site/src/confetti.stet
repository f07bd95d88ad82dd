// A shower of paper over the stage, which falls once when it's drawn.
pub view Confetti() {
  <div class="confetti" aria-hidden="true">
    // Stepping by numbers that share no factor with the range scatters the pieces evenly.
    for piece in 0..36 {
      <span style.left="{piece * 37 % 100}%" style.animation-delay="{piece * 173 % 700}ms"></span>
    }
  </div>
}

import widgets/dialog

pub view Help(on.close) {
  <dialog.Dialog aria-label="How to play" on.close={on.close()}>
    <div class="prose">
      <h2 tabindex="-1" autofocus>"How to play"</h2>
      <p>
        <b>"Spell. "</b>
        "Start on any charm, and step left or right. You can double back, or tap a charm twice, so B, A and N spell BANANA. Ring a word of three letters or more to keep it."
      </p>
      <p>
        <b>"Grow. "</b>
        "Have a birthday whenever you like, and add one of three charms. It opens new words, but parts two neighbors. You’ll see which of your words that would cost before you decide."
      </p>
      <p>
        <b>"Take back. "</b>
        "Wrong gap? Press “Take back this birthday” in the diary, before you find another word."
      </p>
      <p>
        <b>"Listen. "</b>
        "At eighteen, the bracelet plays every word of yours that it can still spell. How long can you make the medley?"
      </p>
      <p>
        <b>"Keep. "</b>
        "A finished bracelet goes in your jewelry box, under the gem at the top. There you can look back through its years, give it away, or grow it again."
      </p>
      <p class="aside">
        "You can type, too. "
        <kbd>"Enter"</kbd>
        " rings the word, "
        <kbd>"Backspace"</kbd>
        " takes back a letter, and "
        <kbd>"Esc"</kbd>
        " clears them."
      </p>
      <button class="primary" on.click={on.close()}>"Back to the bracelet"</button>
    </div>
  </dialog.Dialog>
}

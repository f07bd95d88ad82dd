// The dialog that shows a bracelet's link, and copies it. gift.stet has what's in the link.
import browser
import widgets/dialog
import ./gift { Gift }
import ./heirlooms { Heirloom }

var status = ""

fn link_to(heirloom: Heirloom) -> Text {
  "{window.origin}/#{gift.wrap(Gift { name: heirloom.name, game: heirloom.game })}"
}

// A browser only allows this straight after a click.
pub action copy_link(heirloom: Heirloom) {
  restart if running

  @status = ""
  @status = if await Clipboard.write(link_to(heirloom)) {
    "The link is copied. Send it to anyone you like."
  } else {
    "This browser wouldn’t copy the link, so please copy it yourself."
  }
}

pub view GiveDialog(heirloom: Heirloom, on.close) {
  var link = link_to(heirloom)

  <dialog.Dialog aria-label="A link to this bracelet" on.close={on.close()}>
    <div class="stack">
      <label>"Link" <textarea readonly value={@link}></textarea></label>
      <p role="status">{@status}</p>
      <button class="primary" on.click={on.close()}>"Done"</button>
    </div>
  </dialog.Dialog>
}

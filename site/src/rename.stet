import widgets/dialog
import ./box
import ./heirlooms { Row }
import ./names { most_characters }

pub view RenameDialog(row: Row, on.close) {
  var typed: Text = row.heirloom.name
  live name = names.from_typed(@typed)

  fn save() {
    box.rename(row.id, @name else return)
    on.close()
  }

  <dialog.Dialog aria-label="Rename this bracelet" on.close={on.close()}>
    <form on.submit={save()}>
      <label>
        "Name"
        <input
          dir="auto"
          autocomplete="off"
          placeholder={names.title("", row.heirloom.game.bracelet)}
          aria-invalid={@name is none}
          value={edit @typed}
        />
      </label>
      <p class={if @name is none { "trouble" } else { "muted" }} role="status">
        if @name is none {
          "That’s too long. A name has up to {most_characters} characters."
        } else {
          "Leave it blank to call it after its first charms."
        }
      </p>
      <footer>
        <button type="button" class="ghost" on.click={on.close()}>"Cancel"</button>
        <button class="primary" disabled={@name is none}>"Save the name"</button>
      </footer>
    </form>
  </dialog.Dialog>
}

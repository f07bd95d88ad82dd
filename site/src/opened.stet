// What can be done with a bracelet that's open.
import icons { Icon }
import ./album { Album }
import ./box
import ./names
import ./questions { ask_to_remove }
import ./rename { RenameDialog }

pub view KeptBracelet(id: Str) {
  var is_renaming = false

  row = box.rows.first_where(kept => kept.id == id) else return
  heirloom = row.heirloom

  <Album game={heirloom.game}>
    view heading() {
      <hgroup>
        <h2><bdi>{names.title(heirloom.name, heirloom.game.bracelet)}</bdi></h2>
        if heirloom.is_gift { <p>"This was a gift."</p> }
      </hgroup>
      <button class="ghost icon" aria-label="Rename" title="Rename" on.click={@is_renaming = true}>
        <Icon name={icons.pencil}/>
      </button>
      <button
        class="ghost icon"
        aria-label="Remove"
        title="Remove"
        on.click={await ask_to_remove(row)}
      >
        <Icon name={icons.trash_2}/>
      </button>
    }
    view buttons() {}
  </Album>
  if @is_renaming {
    <RenameDialog key={id} row={row} on.close={@is_renaming = false}/>
  }
}

// What can be done with a bracelet that's open.
import ./album { Album }
import ./box
import ./names

pub view KeptBracelet(id: Str) {
  row = box.rows.first_where(kept => kept.id == id) else return
  heirloom = row.heirloom

  <Album game={heirloom.game}>
    view heading() {
      <h2 dir="auto">{names.title(heirloom.name, heirloom.game.bracelet)}</h2>
      if heirloom.is_gift { <p>"This was a gift."</p> }
    }
    view buttons() {}
  </Album>
}

// What can be done with a bracelet that's open.
import icons { Icon }
import router
import ./album { Album }
import ./box
import ./game { Game }
import ./gift { Gift }
import ./give_dialog { GiveDialog }
import ./names
import ./questions { ask_to_grow_again, ask_to_remove }
import ./rename { RenameDialog }

pub view KeptBracelet(id: Str) {
  var is_renaming = false
  var is_giving = false

  row = box.rows.first_where(kept => kept.id == id) else return
  heirloom = row.heirloom

  <Album game={heirloom.game}>
    view heading() {
      <hgroup>
        <h2><bdi>{names.title(heirloom.name, heirloom.game.bracelet)}</bdi></h2>
        if heirloom.is_gift { <p>"This was a gift."</p> }
      </hgroup>
      <button class="ghost icon" aria-label="Rename" title="Rename" on.click={@is_renaming = true}>
        <Icon name={icons.pencil}/>
      </button>
      <button
        class="ghost icon"
        aria-label="Remove"
        title="Remove"
        on.click={await ask_to_remove(row)}
      >
        <Icon name={icons.trash_2}/>
      </button>
    }
    view buttons() {
      <GrowButton model={heirloom.game}/>
      <button
        class="primary"
        on.click={
          @is_giving = true
          give_dialog.copy_link(heirloom)
        }
      >
        <Icon name={icons.gift}/>"Give this bracelet"
      </button>
    }
  </Album>
  if @is_giving {
    <GiveDialog key={id} heirloom={heirloom} on.close={@is_giving = false}/>
  }
  if @is_renaming {
    <RenameDialog key={id} row={row} on.close={@is_renaming = false}/>
  }
}

pub view GivenBracelet(given: Gift) {
  var is_refused = false

  fn keep() {
    if await box.keep(given.game, given.name, true) {
      router.push("/#box")
    } else {
      @is_refused = true
    }
  }

  <Album game={given.game}>
    view heading() {
      <hgroup>
        <h2><bdi>{names.title(given.name, given.game.bracelet)}</bdi></h2>
        <p>"This is a gift for you."</p>
      </hgroup>
    }
    view buttons() {
      if @is_refused and box.row_for(given.game) is some(row) {
        <p class="answer" role="alert">
          "You have this one already, as “{names.title(row.heirloom.name, given.game.bracelet)}”."
        </p>
      }
      <GrowButton model={given.game}/>
      <button class="primary" on.click={await keep()}><Icon name={icons.gem}/>"Keep it"</button>
    }
  </Album>
}

view GrowButton(model: Game) {
  <button class="ghost" on.click={await ask_to_grow_again(model)}>"Grow it again"</button>
}

pub view BadLink() {
  <section id="refusal" tabindex="-1" class="prose refusal" role="alert">
    <h2>"This gift can’t be opened"</h2>
    <p>
      "Its link is cut short, or doesn’t hold a finished bracelet. Ask for it to be sent again."
    </p>
    <p>"Your game and your jewelry box are as they were."</p>
  </section>
}

// What the page is showing. It's all in the address's fragment, which needs nothing of a server.
import router
import ./box
import ./chimes
import ./gift { Gift }

pub type Screen = game | box | kept(id: Text) | gift(Gift) | bad_link

pub live current = screen_at(router.fragment())

fn screen_at(fragment: Str) -> Screen {
  if gift.is_link(fragment) {
    given = gift.unwrap(fragment) else return :bad_link
    return :gift(given)
  }

  ("box", id) = fragment.cut('=') else return :game
  row = box.rows.first_where(kept => kept.id == id) else return :box
  :kept(row.id)
}

task arrive {
  restart on @current

  chimes.stop()
  if router.arrival != :loaded { Window.focus(main_part(@current)) }
}

table main_part(shown: Screen) -> Str {
  :box      => "box"
  :bad_link => "refusal"
  else      => "stage"
}

// On a phone, the buttons that move the game on are well below the bracelet.
pub fn show_stage() {
  Window.focus("stage")
  Window.scroll("html", 0, 0)
}

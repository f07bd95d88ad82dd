// What the page is showing. It's all in the address's fragment, which needs nothing of a server.
import router
import ./box
import ./chimes

pub type Screen = game | box | kept(id: Text)

pub live current = screen_at(router.fragment())

fn screen_at(fragment: Str) -> Screen {
  ("box", id) = fragment.cut('=') else return :game
  row = box.rows.first_where(kept => kept.id == id) else return :box
  :kept(row.id)
}

task arrive {
  restart on @current

  chimes.stop()
  if router.arrival != :loaded { Window.focus(if @current == :box { "box" } else { "stage" }) }
}

// What the page is showing. It's all in the address's fragment, which needs nothing of a server.
import router
import ./chimes

pub type Screen = game | box

pub live current: Screen = if router.fragment() == "box" { :box } else { :game }

task arrive {
  restart on router.fragment()

  if router.arrival == :loaded { return }
  chimes.stop()
  Window.focus(if @current == :box { "box" } else { "stage" })
}

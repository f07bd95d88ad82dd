import ./charm_art { Paints }
import ./game { Game }
import ./geometry { Ring }
import ./stage { HangingCharm, Stage }

var current = Game(u32(Random.below(1_000_000_000)))

view Page() {
  ring = Ring(@current.bracelet.size())

  <div class="page dark">
    <Paints/>
    <header class="masthead"><h1>"One Charm " <em>"Every Birthday"</em></h1></header>
    <main>
      <Stage ring={ring}>
        for place, charm in @current.bracelet.charms {
          <HangingCharm ring={ring} place={place} charm={charm}/>
        }
      </Stage>
    </main>
  </div>
}

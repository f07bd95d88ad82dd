// The open jewelry box, with a picture of each bracelet.
import icons { Icon }
import ./box
import ./bracelet { Bracelet, capital }
import ./charm_art { CharmArt }
import ./geometry { Ring }
import ./heirlooms { Row }
import ./names

pub view BoxList() {
  <section id="box" tabindex="-1" class="box" aria-label="Jewelry box">
    <h2>"Your jewelry box"</h2>
    if box.unreadable > 0 {
      <p class="trouble" role="alert">
        "{box.unreadable.with_noun("bracelet", "bracelets")} can’t be read. Nothing has been erased."
      </p>
    } else if box.rows.is_empty() and not box.is_loading and not box.is_unavailable {
      <p class="muted">
        "It’s empty. Close the clasp at eighteen, and your bracelet will be kept here."
      </p>
    }
    <ul>
      for row in box.rows { <li><Tile row={row}/></li> }
    </ul>
  </section>
}

view Tile(row: Row) {
  game = row.heirloom.game

  <a class="tile" href="/#box={row.id}">
    <Picture bracelet={game.bracelet}/>
    <h3 dir="auto">{names.title(row.heirloom.name, game.bracelet)}</h3>
    <p>"A medley of {game.kept().size.with_noun("word", "words")}"</p>
    if row.heirloom.is_gift {
      <span class="gift"><Icon name={icons.gift}/>"A gift"</span>
    }
  </a>
}

view Picture(bracelet: Bracelet) {
  ring = Ring(bracelet.size())

  <div
    class="picture"
    role="img"
    aria-label={bracelet.charms.map(charm => capital(charm.letter)).join(" ")}
  >
    <svg viewBox="0 0 100 100" aria-hidden="true">
      <circle cx="50" cy={50.0 - ring.drop()} r={ring.radius}/>
    </svg>
    for place, charm in bracelet.charms {
      middle = ring.point(F64(place))
      <span style.left="{middle.x}%" style.top="{middle.y}%" style.width="{ring.charm_size}%">
        <CharmArt charm={charm}/>
      </span>
    }
  </div>
}

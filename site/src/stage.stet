// Draws the bracelet. The spelling, the birthday and the medley each put their own charms on it.
import ./bracelet { Charm, capital }
import ./charm_art { CharmArt }
import ./chimes
import ./geometry { Ring }
import ./keepsakes

pub type Look = plain | lit | dim | newest

// The children are drawn over the chain.
pub view Stage(ring: Ring, lit_gaps: [Int], children: view()) {
  <section id="stage" tabindex="-1" class="stage" aria-label="Bracelet">
    <svg class="chain" viewBox="0 0 100 100" aria-hidden="true">
      // Three dashed circles make the open links, their holes, and the links that are seen edge on.
      <g transform="translate(50 {50.0 - ring.drop()})">
        <circle class="links" r={ring.radius} pathLength="720"/>
        <circle class="holes" r={ring.radius} pathLength="720"/>
        <circle class="joins" r={ring.radius} pathLength="720"/>
      </g>
      for gap in lit_gaps { <path class="lit-link" d={ring.link(gap)}/> }
    </svg>
    children()
  </section>
}

pub view HangingCharm(ring: Ring, place: Int, charm: Charm, look: Look, ...button) {
  // Strikes from before the charm appeared send up no note.
  var earlier_strikes = chimes.strikes[charm.serial]

  strikes = chimes.strikes[charm.serial]
  middle = ring.point(F64(place))
  shown: Look = if chimes.cue?.serial == charm.serial { :lit } else { look }
  remark = if look == :newest { ", the newest" } else { "" }

  <button
    class="plain charm charm-{shown.name}"
    aria-label="{capital(charm.letter)} {keepsakes.keepsake(charm.serial).name}{remark}"
    style.left="{middle.x}%"
    style.top="{middle.y}%"
    style.width="{ring.charm_size}%"
    ...
  >
    <span class="swing" key={strikes} class.struck={strikes > @earlier_strikes}>
      <CharmArt charm={charm}/>
    </span>
  </button>
}

pub view Middle(children: view()) {
  <div class="middle">children()</div>
}

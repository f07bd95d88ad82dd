// The bracelet on a birthday, with the offers in the middle and a marker at each gap.
import ./bracelet { Charm, capital }
import ./charm_art { CharmArt }
import ./chimes
import ./game { Forecast }
import ./geometry { Ring }
import ./party { Offer }
import ./play
import ./stage { HangingCharm, Middle, Stage }

pub view BirthdayStage() {
  before = play.current.bracelet
  preview = if party.plan is some(plan) { before.with_charm(plan.letter, plan.gap) } else { before }
  ring = Ring(preview.size())

  <Stage ring={ring} lit_gaps={[]}>
    for place, charm in preview.charms {
      <HangingCharm
        ring={ring}
        place={place}
        charm={charm}
        look={if charm.serial == before.size() { :lit } else { :plain }}
        tabindex="-1"
        on.click={chimes.strike(charm.serial)}
      />
    }
    <Middle>
      <p class="instruction">
        if party.picked is none { "Choose a charm" } else { "Choose a gap for it" }
      </p>
      <div class="offers">
        for index, offer in party.on_offer {
          <OfferButton offer={offer} on.pick={party.pick_offer(index)}/>
        }
      </div>
    </Middle>
    if party.picked is some(offer) {
      for gap, forecast in offer.forecasts key gap {
        <GapMarker ring={ring} gap={gap} forecast={forecast}/>
      }
    }
  </Stage>
}

view OfferButton(offer: Offer, on.pick) {
  most = offer.forecasts.map(forecast => forecast.opened).max() else return

  <button
    class="plain offer"
    aria-label="Choose {capital(offer.letter)}, which opens up to {most.with_noun("word", "words")}"
    aria-pressed={party.picked?.letter == offer.letter}
    on.click={on.pick()}
  >
    <CharmArt charm={Charm { serial: play.current.bracelet.size(), letter: offer.letter }}/>
    <small>"up to " <b>"+{most}"</b></small>
  </button>
}

view GapMarker(ring: Ring, gap: Int, forecast: Forecast) {
  place = geometry.gap_place(gap, party.plan?.gap)
  is_chosen = party.plan?.gap == gap
  middle = if is_chosen { ring.point(place) } else { ring.marker(place) }

  <button
    class="plain gap"
    class.pointing={ring.is_crowded()}
    data-gap={gap}
    aria-label="Between {neighbors(gap)}: opens {forecast.opened}, loses {forecast.lost.size}"
    aria-pressed={is_chosen}
    style.left="{middle.x}%"
    style.top="{middle.y}%"
    style.width="{if is_chosen { ring.charm_size * 1.3 } else { 8.0 }}%"
    on.click={party.pick_gap(gap)}
  >
    <span class="pin" style.rotate="{ring.turns(place) + 0.125}turn"></span>
    <b class="gain" class.nothing={forecast.opened == 0}>"+{forecast.opened}"</b>
    if not forecast.lost.is_empty() { <b class="loss">"−{forecast.lost.size}"</b> }
  </button>
}

pub fn neighbors(gap: Int) -> Text {
  before = play.current.bracelet
  (left, right) = (before.charms[gap], before.charms[before.place_after(gap)])
  "{capital(left.letter)} and {capital(right.letter)}"
}

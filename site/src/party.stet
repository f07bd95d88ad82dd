// The birthday that's being decided. Nothing changes in the game until `confirm`.
import ./bracelet { Bracelet, Letter }
import ./chimes
import ./game { Forecast, GameId }
import ./letters
import ./moves
import ./play
import ./screen

// A choice is only good for the game and bracelet that it was made on, which another tab may
// change.
data Choice { game: GameId, bracelet: Bracelet, offer: Int? = none, gap: Int? = none }

// An offer has a forecast for each gap.
pub data Offer { key letter: Letter, forecasts: List<Forecast> }

pub data Plan { letter: Letter, gap: Int, forecast: Forecast }

var choice: Choice? = none

pub live is_on = @choice?.game == play.current.id() and @choice?.bracelet == play.current.bracelet
pub live on_offer = if @is_on { weigh_offers() } else { List<Offer>() }
pub live picked = picked_offer()
pub live plan = full_plan()

// Otherwise a choice that another tab had overtaken would return if that birthday were taken back.
task forget_stale_choice {
  run while not @is_on

  @choice = none
}

fn weigh_offers() -> List<Offer> {
  offered = play.current.offers else return []
  gaps = play.current.bracelet.size()
  offered.map(letter => Offer {
    letter,
    forecasts: List.filled_by(gaps, gap => play.current.forecast(letter, gap)),
  })
}

fn picked_offer() -> Offer? { @on_offer.get(try (try @choice).offer) }

fn full_plan() -> Plan? {
  offer = try @picked
  gap = try (try @choice).gap
  Plan { letter: offer.letter, gap, forecast: offer.forecasts[gap] }
}

pub fn begin() {
  letters.clear_and_stop_music()
  @choice = Choice { game: play.current.id(), bracelet: play.current.bracelet }
  screen.show_stage()
}

pub fn leave() {
  @choice = none
  screen.show_stage()
}

pub fn pick_offer(index: Int) {
  if edit @choice is some(choice) { choice.offer = index }
  chimes.strike(play.current.bracelet.size())
}

pub fn pick_gap(gap: Int) {
  if edit @choice is some(choice) { choice.gap = gap }
  chimes.strike(play.current.bracelet.size())
}

pub fn confirm() {
  chosen = copy @plan else return
  leave()
  moves.add_charm(chosen.letter, chosen.gap)
}

// The toasts that let a checker withdraw a reading that they've just recorded.
import widgets/toasts
import ../../share/density { Density }
import ../../src/events
import ./withdrawal { ask_and_withdraw, subject_of }

data Offer { key reading_id: Text, event_id: Text, zone: Text, density: Density }

var offers: List<Offer> = []

pub fn offer_undo(event_id: Str, reading_id: Str, zone: Str, density: Density) {
  @offers.push(Offer { reading_id, event_id, zone, density })
}

// A toast stays from screen to screen, so each follows its own log to hear if that's closed.
pub view UndoOffers() {
  for offer in @offers { <UndoOffer offer={offer}/> }
}

view UndoOffer(offer: Offer) {
  live log = Server.events.one(offer.event_id)
  live is_closed = @log?.is_closed() == true

  task show {
    restart on @is_closed

    news = "{offer.zone} recorded as {offer.density.label}."
    if @is_closed {
      toasts.show(news)
    } else if await toasts.show_with_button(news, "Withdraw") {
      withdraw(offer)
    }

    @offers.retain(it => it.reading_id != offer.reading_id)
  }
}

// A stray tap can press the button, so saying no brings the toast back.
action withdraw(offer: Offer) {
  overlap if running

  Offer { reading_id, event_id, zone, density } = offer
  if not await ask_and_withdraw(event_id, reading_id, subject_of(zone, density)) {
    offer_undo(event_id, reading_id, zone, density)
  }
}

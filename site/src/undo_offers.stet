// The toasts that let a checker withdraw a reading that they've just recorded.
import widgets/toasts
import ../../src/events
import ../../src/readings

data Offer { key reading_id: Text, event_id: Text, news: Text }

var offers: List<Offer> = []

pub fn offer_undo(event_id: Str, reading_id: Str, news: Str) {
  @offers.push(Offer { reading_id, event_id, news })
}

// A toast stays from screen to screen, so each follows its own log to hear if that's closed.
pub view UndoOffers() {
  for offer in @offers { <UndoOffer offer={offer}/> }
}

view UndoOffer(offer: Offer) {
  live log = Server.events.one(offer.event_id)
  live is_closed = @log?.is_closed() == true

  task show {
    restart on @is_closed

    if @is_closed {
      toasts.show(offer.news)
    } else if await toasts.show_with_button(offer.news, "Withdraw") {
      withdraw(offer)
    }

    @offers.retain(it => it.reading_id != offer.reading_id)
  }
}

action withdraw(offer: Offer) {
  overlap if running

  await Server.readings.withdraw(offer.event_id, offer.reading_id)
}

// The buttons at the foot of an offer's card.
import router
import widgets/dialog
import widgets/toasts
import ../../src/answers
import ../../src/handovers
import ../../src/offers { OfferView }

// ## Answering an open offer

pub view AcceptOrDecline(offer: OfferView, asks_first: Bool = false) {
  <div class="row">
    <button
      class="primary"
      disabled={offer.obstacle is not none}
      on.click={if not asks_first or await agrees_to(offer) { await accept(offer) }}
    >
      "Accept"
    </button>
    <button on.click={await Server.answers.decline(offer.id)}>"Decline"</button>
  </div>
}

// If the offer's card goes meanwhile, Stet takes the question away and says so.
fn agrees_to(offer: OfferView) -> Bool {
  given = offer.terms.gives?.phrase() else "nothing"
  gotten = offer.terms.gets?.phrase() else "nothing"
  await dialog.confirm(
    "Give {offer.partner_name} {given}, and get {gotten}?",
    detail: "This offer arrived while you had Offers open. Accepting it can't be undone.",
    accept: "Yes, accept",
    is_destructive: true,
  )
}

fn accept(offer: OfferView) {
  await Server.answers.accept(offer.id)
  toasts.show("Both freezers have been updated.", kind: :success)
  router.push("/offers/{offer.id}")
}

pub view Withdraw(offer: OfferView) {
  <div class="row">
    <button on.click={await Server.answers.withdraw(offer.id)}>"Withdraw"</button>
  </div>
}

// ## Marking an accepted one

pub view HandedOver(offer: OfferView) {
  <div class="row">
    <button class="primary" on.click={await Server.handovers.mark(offer.id, is_handed_over: true)}>
      "Handed over"
    </button>
  </div>
}

pub view NotHandedOverYet(offer: OfferView) {
  <div class="row">
    <button on.click={await Server.handovers.mark(offer.id, is_handed_over: false)}>
      "Not handed over yet"
    </button>
  </div>
}

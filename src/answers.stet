// Accepting, declining and withdrawing an offer. Its terms never change, so its id is enough to say
// what the page showed.
import calls
import server/backend { Tx, User }
import ./access { Home }
import ./alaska
import ./offer { Offer, Status }
import ./offer_mail
import ./offers
import ./state { Handover, State }

// Rechecks both freezers as they are now, and changes them in one transaction.
export mutation accept(user: User, edit db: State, edit tx: Tx, id: Text) {
  home = access.home(db, user)
  saved = open_offer(db, home, id, :accepted, tx.now)
  if offers.view_of(db, home, id, saved, tx.now).obstacle is some(reason) {
    fail calls.invalid("{reason} Neither freezer was changed.")
  }

  db.trade(saved, alaska.date(tx.now))
  db.offers.put(id, Offer { ..saved, status: :accepted })
  db.handovers.put((saved.proposer_id, id), Handover {})
  db.handovers.put((saved.recipient_id, id), Handover {})
  offer_mail.queue(db, edit tx, :accepted, id, saved.proposer_id)
}

export mutation decline(user: User, edit db: State, edit tx: Tx, id: Text) {
  saved = open_offer(db, access.home(db, user), id, :declined, tx.now)
  db.offers.put(id, Offer { ..saved, status: :declined })
}

export mutation withdraw(user: User, edit db: State, edit tx: Tx, id: Text) {
  saved = open_offer(db, access.home(db, user), id, :withdrawn, tx.now)
  db.offers.put(id, Offer { ..saved, status: :withdrawn })
}

fn open_offer(db: State, home: Home, id: Str, answer: Status, now: Moment) -> Offer {
  saved = access.offer_to_answer(db, home, id, answer)
  if saved.status != :open {
    fail calls.invalid("This offer has already been {saved.status.name}.")
  }

  if now >= saved.expires_at() { fail calls.invalid("This offer has expired.") }
  saved
}

// What a household's plan starts from, and sending it. share/planning.stet chooses the trades.
import calls { Seen }
import server/backend { Now, Tx, User }
import ../share/planning { Basis, Choices, OpenOffer, Prospect, Trade }
import ./access { Neighbor }
import ./neighbors
import ./offers { Note, OfferView, is_open }
import ./state { State }
import ./stocks

// It's made only of what the household's other screens already show it.
export query basis(user: User, db: State, now: Now) -> Basis {
  basis_from(
    stocks.outlook(user, db, now),
    neighbors.list(user, db, now),
    offers.list(user, db, now),
    now,
  )
}

fn basis_from(own: stocks.Outlook, nearby: [Neighbor], ours: [OfferView], now: Moment) -> Basis {
  open = ours.filter(it => is_open(it.stage))

  // An offer would have expired 14 days after it was sent.
  declined = ours.filter(it => it.is_ours and it.stage == :declined and now < it.expires_at)
  Basis {
    listing: own.listing,
    forecasts: own.forecasts,
    counted: open.filter(is_counted).map(it => it.terms),
    neighbors: nearby.map(neighbor => Prospect {
      id: neighbor.id,
      name: neighbor.name,
      listing: neighbor.listing,
      open_offers: open
        .filter(it => it.partner_id == neighbor.id)
        .map(it => OpenOffer { id: it.id, terms: it.terms, is_counted: is_counted(it) }),
      has_declined: declined.any(it => it.partner_id == neighbor.id),
    }),
    offers_left: offers.offers_left(ours, now),
  }
}

fn is_counted(open: OfferView) -> Bool { open.obstacle is none }

// Makes an ordinary offer of each trade that was shown, and returns their ids. It's one change, so
// if any is refused, none is saved or mailed.
export mutation send(
  user: User,
  edit db: State,
  edit tx: Tx,
  choices: Choices,
  shown: Seen<List<Trade>>,
  note: Note,
) -> List<Text> {
  check_is_current(user, db, tx.now, choices, shown)

  var ids = List<Text>()
  for trade in shown.value {
    ids.push(offers.propose(user, edit db, edit tx, trade.neighbor_id, trade.terms, note))
  }

  ids
}

pub fn check_is_current(
  user: User,
  db: State,
  now: Moment,
  choices: Choices,
  shown: Seen<List<Trade>>,
) {
  trades = planning.plan(basis(user, db, now), choices).trades
  shown.check_unchanged(trades, message: "Your plan has changed, so nothing was sent.")
  if trades.is_empty() { fail calls.invalid("There are no trades in your plan.") }
}

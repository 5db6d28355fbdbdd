// A household's plan: what it starts from. share/planning.stet chooses the trades.
import server/backend { Now, User }
import ../share/planning { Basis, Prospect }
import ./access { Neighbor }
import ./offers { OfferView, is_open }
import ./state { State }
import ./neighbors
import ./stocks

// It's made only of what the household's other screens already show it.
export query basis(user: User, db: State, now: Now) -> Basis {
  basis_from(
    stocks.outlook(user, db, now),
    neighbors.list(user, db, now),
    offers.list(user, db, now),
    now,
  )
}

fn basis_from(own: stocks.Outlook, nearby: [Neighbor], ours: [OfferView], now: Moment) -> Basis {
  open = ours.filter(it => is_open(it.stage))

  // An offer would have expired 14 days after it was sent.
  declined = ours.filter(it => it.is_ours and it.stage == :declined and now < it.expires_at)
  Basis {
    listing: own.listing,
    forecasts: own.forecasts,
    counted: open.filter(it => it.obstacle is none).map(it => it.terms),
    neighbors: nearby.map(neighbor => Prospect {
      id: neighbor.id,
      name: neighbor.name,
      listing: neighbor.listing,
      open_offer_ids: open.filter(it => it.partner_id == neighbor.id).map(it => it.id),
      has_declined: declined.any(it => it.partner_id == neighbor.id),
    }),
    offers_left: offers.offers_left(ours, now),
  }
}

// What a household's plan starts from, and sending it. share/planning.stet chooses the trades.
import calls { Seen }
import server/backend { Now, Tx, User }
import ../share/planning { Basis, Choices, OpenOffer, Prospect, Trade }
import ./access { Neighbor }
import ./alaska
import ./neighbors
import ./offers { Note, OfferView, is_open }
import ./state { State }
import ./stocks

// It's made only of what the household's other screens already show it.
export query basis(user: User, db: State, now: Now) -> Basis {
  spec today = alaska.date(now)
  claim if succeeds {
    identical(result.listing, db.open_freezer(db.household_of(user.id)).listing(today))
      and every neighbor in result.neighbors {
        identical(neighbor.listing, db.open_freezer(neighbor.id).listing(today))
      }
  }

  basis_from(
    stocks.outlook(user, db, now),
    neighbors.list(user, db, now),
    offers.list(user, db, now),
    now,
  )
}

fn basis_from(own: stocks.Outlook, nearby: [Neighbor], ours: [OfferView], now: Moment) -> Basis {
  open = ours.filter(it => is_open(it.stage))

  // An offer would have expired 14 days after it was sent.
  declined = ours.filter(it => it.is_ours and it.stage == :declined and now < it.expires_at)
  Basis {
    listing: own.listing,
    forecasts: own.forecasts,
    counted: open.filter(is_counted).map(it => it.terms),
    neighbors: nearby.map(neighbor => Prospect {
      id: neighbor.id,
      name: neighbor.name,
      listing: neighbor.listing,
      open_offers: open
        .filter(it => it.partner_id == neighbor.id)
        .map(it => OpenOffer { id: it.id, terms: it.terms, is_counted: is_counted(it) }),
      has_declined: declined.any(it => it.partner_id == neighbor.id),
    }),
    offers_left: offers.offers_left(ours, now),
  }
}

fn is_counted(open: OfferView) -> Bool { open.obstacle is none }

// Makes an ordinary offer of each trade that was shown, and returns their ids. It's one change, so
// if any is refused, none is saved or mailed.
export mutation send(
  user: User,
  edit db: State,
  edit tx: Tx,
  choices: Choices,
  shown: Seen<List<Trade>>,
  note: Note,
) -> List<Text> {
  claim if succeeds { is_within_means(old db, user, old tx.now, shown.value) }

  // It adds an offer for each trade, and changes nothing else. So no freezer changes.
  claim identical(db, State { ..old db, offers: db.offers })
  claim if succeeds {
    result.size == shown.value.size and has_added(old db, db, result, user, shown.value, note)
  }

  check_is_current(user, db, tx.now, choices, shown)

  var ids = List<Text>()
  for done, trade in shown.value {
    invariant identical(db, State { ..old db, offers: db.offers })
    invariant ids.size == done and has_added(old db, db, ids, user, shown.value, note)

    ids.push(offers.propose(user, edit db, edit tx, trade.neighbor_id, trade.terms, note))
  }

  ids
}

// The only offers that differ are those in `ids`. Each is new, and is the trade at its position.
spec fn has_added(
  before: State,
  after: State,
  ids: [Text],
  user: User,
  trades: [Trade],
  note: Str,
) -> Bool {
  keeps_the_rest = every id: Text { ids.has(id) or after.offers.row(id) == before.offers.row(id) }
  keeps_the_rest and every i in 0..ids.size {
    before.offers.row(ids[i]) is none
      and (every j in 0..i { ids[j] != ids[i] })
      and after.offers.row(ids[i]) is some(made)
      and made.proposer_id == before.household_of(user.id)
      and made.recipient_id == trades[i].neighbor_id
      and made.terms == trades[i].terms
      and made.note == note
  }
}

spec fn is_within_means(db: State, user: User, now: Moment, trades: [Trade]) -> Bool {
  basis(user, db, now) returns start
    and start.is_within_ours(trades)
    and every neighbor in start.neighbors { neighbor.is_within_theirs(trades) }
}

pub fn check_is_current(
  user: User,
  db: State,
  now: Moment,
  choices: Choices,
  shown: Seen<List<Trade>>,
) {
  claim if succeeds { is_within_means(db, user, now, shown.value) }

  trades = planning.plan(basis(user, db, now), choices).trades
  shown.check_unchanged(trades, message: "Your plan has changed, so nothing was sent.")
  if trades.is_empty() { fail calls.invalid("There are no trades in your plan.") }
}

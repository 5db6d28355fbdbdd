// Chooses a few trades that fit together. The page works a plan out afresh for each choice, and the
// server does so again before it sends one. Of a neighbor's freezer, it reads only the listing.
import fields
import ./foods { Food }
import ./forecasting { Forecast }
import ./stock { weeks_lasting }
import ./terms { Amount, Listing, Lot, Terms, packages_of }

part planning/promises, planning/search, planning/figures

pub data OpenOffer { key id: Text, terms: Terms, is_counted: Bool }

// A neighbor, and how things stand between us.
pub data Prospect {
  key id: Text,
  name: Text,
  listing: Listing,
  open_offers: List<OpenOffer> = [],
  has_declined: Bool = false,  // an offer of ours that was sent less than 14 days ago
}

// What a plan starts from.
pub data Basis {
  listing: Listing,
  forecasts: List<Forecast> = [],
  counted: List<Terms>,  // our open offers that could go ahead right now, from our side
  neighbors: List<Prospect>,
  offers_left: Size,  // how many more we may make right now
}

// `is_in` has the neighbors whom we've left out or put back, by id.
pub data Choices { is_in: Map<Text, Bool> = Map(), gives_away: Bool = false }

// `terms` are from our side.
pub data Trade { neighbor_id: Text, terms: Terms }

pub data Plan { trades: List<Trade>, is_cut_short: Bool }

pub fn plan(basis: Basis, choices: Choices) -> Plan {
  claim basis.is_within_ours(result.trades)
  claim if basis.has_one_listing_each() {
    every neighbor in basis.neighbors { neighbor.is_within_theirs(result.trades) }
  }

  claim every trade in result.trades {
    basis.includes(trade.neighbor_id, choices) and is_allowed(trade.terms, choices.gives_away)
  }

  claim result.trades.size <= basis.offers_left
  claim if result.is_cut_short { result.trades.size == basis.offers_left }

  // Short of the limit, it goes on while anyone who is in it can spare what we're still short of.
  claim if not result.is_cut_short {
    every neighbor in basis.neighbors {
      if neighbor.is_included(choices) {
        basis.has_nothing_left(neighbor, result.trades, choices.gives_away)
      }
    }
  }

  partners = basis.neighbors.filter(it => choices.reason_to_leave_out(it) is none)
  var trades = List<Trade>()
  loop {
    invariant basis.is_within_ours(trades) and trades.size <= basis.offers_left
    invariant if basis.has_one_listing_each() {
      every neighbor in basis.neighbors { neighbor.is_within_theirs(trades) }
    }

    invariant every trade in trades {
      basis.includes(trade.neighbor_id, choices) and is_allowed(trade.terms, choices.gives_away)
    }

    next = next_trade(basis, partners, trades, choices.gives_away)
      else return Plan { trades, is_cut_short: false }
    if trades.size >= basis.offers_left { return Plan { trades, is_cut_short: true } }
    trades.push(next)
  }
}

// ## Who is left out

pub type Reason = open_offer | declined | chosen

pub fn Choices.reason_to_leave_out(self, neighbor: Prospect) -> Reason? {
  reason_for(not neighbor.open_offers.is_empty(), @is_in.get(neighbor.id), neighbor.has_declined)
}

table reason_for(has_open_offer: Bool, is_in: Bool?, has_declined: Bool) -> Reason? {
  true  | _           | _     => :open_offer
  false | some(false) | _     => :chosen
  false | some(true)  | _     => none
  false | none        | true  => :declined
  false | none        | false => none
}

// ## What's left after some trades

fn given(trades: [Trade], food: Food) -> Int {
  claim result == packages_out(trades, food)

  trades.sum(it => packages_of(it.terms.gives, food))
}

fn gotten(trades: [Trade], food: Food) -> Int {
  claim result == packages_in(trades, food)

  trades.sum(it => packages_of(it.terms.gets, food))
}

fn Basis.promised(self, food: Food) -> Int { @counted.sum(deal => packages_of(deal.gives, food)) }

fn Basis.awaited(self, food: Food) -> Int { @counted.sum(deal => packages_of(deal.gets, food)) }

fn Basis.spare_left(self, trades: [Trade], food: Food) -> Int {
  claim result == @free_to_give(food) - packages_out(trades, food)

  max(0, @listing.spare(food) - @promised(food)) - given(trades, food)
}

fn Basis.shortage_left(self, trades: [Trade], food: Food) -> Int {
  claim result == @still_to_get(food) - packages_in(trades, food)

  max(0, @listing.shortage(food) - @awaited(food)) - gotten(trades, food)
}

// Chooses a few trades that fit together. The page works a plan out afresh for each choice, and the
// server does so again before it sends one. Of a neighbor's freezer, it reads only the listing.
import fields
import ./foods { Food }
import ./forecasting { Forecast }
import ./stock { weeks_lasting }
import ./terms { Amount, Listing, Lot, Terms, packages_of }

pub data OpenOffer { key id: Text, terms: Terms, is_counted: Bool }

// A neighbor, and how things stand between us.
pub data Prospect {
  key id: Text,
  name: Text,
  listing: Listing,
  open_offers: List<OpenOffer> = [],
  has_declined: Bool = false,  // an offer of ours that was sent less than 14 days ago
}

// What a plan starts from.
pub data Basis {
  listing: Listing,
  forecasts: List<Forecast> = [],
  counted: List<Terms>,  // our open offers that could go ahead right now, from our side
  neighbors: List<Prospect>,
  offers_left: Size,  // how many more we may make right now
}

// `is_in` has the neighbors whom we've left out or put back, by id.
pub data Choices { is_in: Map<Text, Bool> = Map(), gives_away: Bool = false }

// `terms` are from our side.
pub data Trade { neighbor_id: Text, terms: Terms }

pub data Plan { trades: List<Trade>, is_cut_short: Bool }

pub fn plan(basis: Basis, choices: Choices) -> Plan {
  partners = basis.neighbors.filter(it => choices.reason_to_leave_out(it) is none)
  var trades = List<Trade>()
  loop {
    next = next_trade(basis, partners, trades, choices.gives_away)
      else return Plan { trades, is_cut_short: false }
    if trades.size >= basis.offers_left { return Plan { trades, is_cut_short: true } }
    trades.push(next)
  }
}

// ## Who is left out

pub type Reason = open_offer | declined | chosen

pub fn Choices.reason_to_leave_out(self, neighbor: Prospect) -> Reason? {
  reason_for(not neighbor.open_offers.is_empty(), @is_in.get(neighbor.id), neighbor.has_declined)
}

table reason_for(has_open_offer: Bool, is_in: Bool?, has_declined: Bool) -> Reason? {
  true  | _           | _     => :open_offer
  false | some(false) | _     => :chosen
  false | some(true)  | _     => none
  false | none        | true  => :declined
  false | none        | false => none
}

// ## What's left after some trades

fn given(trades: [Trade], food: Food) -> Int { trades.sum(it => packages_of(it.terms.gives, food)) }

fn gotten(trades: [Trade], food: Food) -> Int { trades.sum(it => packages_of(it.terms.gets, food)) }

fn Basis.promised(self, food: Food) -> Int { @counted.sum(deal => packages_of(deal.gives, food)) }

fn Basis.awaited(self, food: Food) -> Int { @counted.sum(deal => packages_of(deal.gets, food)) }

fn Basis.spare_left(self, trades: [Trade], food: Food) -> Int {
  max(0, @listing.spare(food) - @promised(food)) - given(trades, food)
}

fn Basis.shortage_left(self, trades: [Trade], food: Food) -> Int {
  max(0, @listing.shortage(food) - @awaited(food)) - gotten(trades, food)
}

fn trades_with(trades: [Trade], id: Str) -> List<Trade> {
  trades.filter(it => it.neighbor_id == id)
}

// ## Choosing the next trade

// The most of one food that could go one way. `theirs` is what the neighbor has left of its spare
// or its shortage, which settles ties.
data Leg { lot: Lot, theirs: Int }

// A trade that could come next with some neighbor.
data Candidate { terms: Terms, packages: Int, theirs: Int }

fn next_trade(basis: Basis, partners: [Prospect], trades: [Trade], gives_away: Bool) -> Trade? {
  spares = lots_left(food => basis.spare_left(trades, food))
  shortages = lots_left(food => basis.shortage_left(trades, food))
  bests = partners.filter_map(neighbor => {
    earlier = trades_with(trades, neighbor.id)
    to_give = legs(spares, food => neighbor.listing.shortage(food) - given(earlier, food))
    to_get = legs(shortages, food => neighbor.listing.spare(food) - gotten(earlier, food))
    some((copy neighbor.id, try best_of(to_give, to_get, gives_away)))
  })

  // Households' ids sort in the order that they were started.
  (neighbor_id, best) = try bests.min_by(((id, it)) => (it.rank(), id[..]))
  Trade { neighbor_id, terms: best.terms }
}

fn lots_left(amount: fn(Food) -> Int) -> List<Lot> {
  Food.all.filter_map(food => some(Lot { food, packages: try Amount.of(amount(food)) }))
}

fn legs(ours: [Lot], their_amount: fn(Food) -> Int) -> List<Leg> {
  ours.filter_map(lot => {
    theirs = their_amount(lot.food)
    some(Leg { lot: Lot { ..lot, packages: try Amount.of(min(lot.packages, theirs)) }, theirs })
  })
}

// The legs are in the food list's order, and min_by takes the first of those that tie.
fn best_of(to_give: [Leg], to_get: [Leg], gives_away: Bool) -> Candidate? {
  candidates = if to_give.is_empty() {
    to_get.map(leg => gift(Terms { gets: leg.lot }, leg))
  } else if not to_get.is_empty() {
    // Whatever we get, no food of ours makes a larger swap for it than our largest leg does.
    largest = to_give.max_by(it => it.lot.packages) else never
    get = to_get.min_by(it => swap(largest, it).rank()) else never
    to_give.map(give => swap(give, get))
  } else if gives_away {
    to_give.map(leg => gift(Terms { gives: leg.lot }, leg))
  } else {
    return none
  }

  candidates.min_by(it => it.rank())
}

fn gift(deal: Terms, leg: Leg) -> Candidate {
  Candidate { terms: deal, packages: leg.lot.packages, theirs: leg.theirs }
}

fn swap(give: Leg, get: Leg) -> Candidate {
  packages = min(give.lot.packages, get.lot.packages)
  deal = Terms { gives: Lot { ..give.lot, packages }, gets: Lot { ..get.lot, packages } }
  Candidate { terms: deal, packages, theirs: get.theirs }
}

// The lowest comes first: swaps, then gifts to ask for, and then gifts of ours. No trade makes a
// new one possible, so a plan never goes back to an earlier step.
fn Candidate.rank(self) -> (Int, Int, Int) {
  step = if @terms.is_swap() { 1 } else if @terms.gives is none { 2 } else { 3 }
  (step, -@packages, -@theirs)
}

// ## What a plan would do for us

// A food that we're short of today.
pub data Need {
  key food: Food,
  from_offers: Int,
  from_plan: Int,
  missing: Int,
  weeks_now: Int,
  weeks_after: Int,
}

pub Need is fields.Fields

pub fn Basis.needs(self, trades: [Trade]) -> List<Need> {
  @forecasts.filter(it => it.standing is :short(_)).map(current => {
    (food, entry) = (current.food, current.entry)
    (from_offers, from_plan) = (@awaited(food), gotten(trades, food))
    weeks = (
      current.weeks_lasting,
      weeks_lasting(entry.packages + from_offers + from_plan, entry.per_week),
    )
    (some(weeks_now), some(weeks_after)) = weeks else panic("a food that's short is being eaten")
    missing = @shortage_left(trades, food)
    Need { food, from_offers, from_plan, missing, weeks_now, weeks_after }
  })
}

// For each food that's spare today, how much would still be.
pub fn Basis.spares_left(self, trades: [Trade]) -> List<(Food, Int)> {
  @listing.spares.map(lot => (lot.food, @spare_left(trades, lot.food)))
}

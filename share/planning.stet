// Chooses a few trades that fit together. The page works a plan out afresh for each choice, and the
// server does so again before it sends one. Of a neighbor's freezer, it reads only the listing.
import fields
import ./foods { Food }
import ./forecasting { Forecast }
import ./stock { weeks_lasting }
import ./terms { Amount, Listing, Lot, Terms, packages_of }

pub data OpenOffer { key id: Text, terms: Terms, is_counted: Bool }

// A neighbor, and how things stand between us.
pub data Prospect {
  key id: Text,
  name: Text,
  listing: Listing,
  open_offers: List<OpenOffer> = [],
  has_declined: Bool = false,  // an offer of ours that was sent less than 14 days ago
}

// What a plan starts from.
pub data Basis {
  listing: Listing,
  forecasts: List<Forecast> = [],
  counted: List<Terms>,  // our open offers that could go ahead right now, from our side
  neighbors: List<Prospect>,
  offers_left: Size,  // how many more we may make right now
}

// `is_in` has the neighbors whom we've left out or put back, by id.
pub data Choices { is_in: Map<Text, Bool> = Map(), gives_away: Bool = false }

// `terms` are from our side.
pub data Trade { neighbor_id: Text, terms: Terms }

pub data Plan { trades: List<Trade>, is_cut_short: Bool }

pub fn plan(basis: Basis, choices: Choices) -> Plan {
  claim basis.is_within_ours(result.trades)
  claim if basis.has_one_listing_each() {
    every neighbor in basis.neighbors { neighbor.is_within_theirs(result.trades) }
  }

  claim every trade in result.trades {
    basis.includes(trade.neighbor_id, choices) and is_allowed(trade.terms, choices.gives_away)
  }

  claim result.trades.size <= basis.offers_left
  claim if result.is_cut_short { result.trades.size == basis.offers_left }

  // Short of the limit, it goes on while anyone who is in it can spare what we're still short of.
  claim if not result.is_cut_short {
    every neighbor in basis.neighbors {
      if neighbor.is_included(choices) {
        basis.has_nothing_left(neighbor, result.trades, choices.gives_away)
      }
    }
  }

  partners = basis.neighbors.filter(it => choices.reason_to_leave_out(it) is none)
  var trades = List<Trade>()
  loop {
    invariant basis.is_within_ours(trades) and trades.size <= basis.offers_left
    invariant if basis.has_one_listing_each() {
      every neighbor in basis.neighbors { neighbor.is_within_theirs(trades) }
    }

    invariant every trade in trades {
      basis.includes(trade.neighbor_id, choices) and is_allowed(trade.terms, choices.gives_away)
    }

    next = next_trade(basis, partners, trades, choices.gives_away)
      else return Plan { trades, is_cut_short: false }
    if trades.size >= basis.offers_left { return Plan { trades, is_cut_short: true } }
    trades.push(next)
  }
}

// ## What a plan promises

// These are written from the rules, and share none of the planner's sums.
pub spec fn packages_out(trades: [Trade], food: Food) -> Int {
  trades.sum(it => max(0, -it.terms.gain(food)))
}

pub spec fn packages_in(trades: [Trade], food: Food) -> Int {
  trades.sum(it => max(0, it.terms.gain(food)))
}

spec fn Basis.free_to_give(self, food: Food) -> Int {
  max(0, @listing.spare(food) - @counted.sum(deal => max(0, -deal.gain(food))))
}

spec fn Basis.still_to_get(self, food: Food) -> Int {
  max(0, @listing.shortage(food) - @counted.sum(deal => max(0, deal.gain(food))))
}

pub spec fn Basis.is_within_ours(self, trades: [Trade]) -> Bool {
  every food: Food {
    packages_out(trades, food) <= @free_to_give(food)
      and packages_in(trades, food) <= @still_to_get(food)
  }
}

pub spec fn Basis.has_one_listing_each(self) -> Bool {
  every one in @neighbors {
    every other in @neighbors { one.id != other.id or identical(one.listing, other.listing) }
  }
}

pub spec fn Prospect.is_within_theirs(self, trades: [Trade]) -> Bool {
  ours = trades.filter(it => it.neighbor_id == @id)
  every food: Food {
    packages_in(ours, food) <= @listing.spare(food)
      and packages_out(ours, food) <= @listing.shortage(food)
  }
}

spec fn Prospect.is_included(self, choices: Choices) -> Bool {
  @open_offers.is_empty() and (choices.is_in.get(@id) else (not @has_declined))
}

spec fn Basis.includes(self, id: Str, choices: Choices) -> Bool {
  any neighbor in @neighbors { neighbor.id == id and neighbor.is_included(choices) }
}

// A swap is even, and we give a gift only if we chose to.
spec fn is_allowed(deal: Terms, gives_away: Bool) -> Bool {
  match (deal.gives, deal.gets) {
    (some(out), some(back)) => out.packages == back.packages
    (some(_), none) => gives_away
    (none, _) => true
  }
}

spec fn Basis.has_nothing_left(
  self,
  neighbor: Prospect,
  trades: [Trade],
  gives_away: Bool,
) -> Bool {
  theirs = trades.filter(it => it.neighbor_id == neighbor.id)
  every food: Food {
    (packages_in(trades, food) >= @still_to_get(food)
        or packages_in(theirs, food) >= neighbor.listing.spare(food))
      and (not gives_away
        or packages_out(trades, food) >= @free_to_give(food)
        or packages_out(theirs, food) >= neighbor.listing.shortage(food))
  }
}

// ## Who is left out

pub type Reason = open_offer | declined | chosen

pub fn Choices.reason_to_leave_out(self, neighbor: Prospect) -> Reason? {
  reason_for(not neighbor.open_offers.is_empty(), @is_in.get(neighbor.id), neighbor.has_declined)
}

table reason_for(has_open_offer: Bool, is_in: Bool?, has_declined: Bool) -> Reason? {
  true  | _           | _     => :open_offer
  false | some(false) | _     => :chosen
  false | some(true)  | _     => none
  false | none        | true  => :declined
  false | none        | false => none
}

// ## What's left after some trades

fn given(trades: [Trade], food: Food) -> Int {
  claim result == packages_out(trades, food)

  trades.sum(it => packages_of(it.terms.gives, food))
}

fn gotten(trades: [Trade], food: Food) -> Int {
  claim result == packages_in(trades, food)

  trades.sum(it => packages_of(it.terms.gets, food))
}

fn Basis.promised(self, food: Food) -> Int { @counted.sum(deal => packages_of(deal.gives, food)) }

fn Basis.awaited(self, food: Food) -> Int { @counted.sum(deal => packages_of(deal.gets, food)) }

fn Basis.spare_left(self, trades: [Trade], food: Food) -> Int {
  claim result == @free_to_give(food) - packages_out(trades, food)

  max(0, @listing.spare(food) - @promised(food)) - given(trades, food)
}

fn Basis.shortage_left(self, trades: [Trade], food: Food) -> Int {
  claim result == @still_to_get(food) - packages_in(trades, food)

  max(0, @listing.shortage(food) - @awaited(food)) - gotten(trades, food)
}

// ## Choosing the next trade

// The most of one food that could go one way. `theirs` is what the neighbor has left of its spare
// or its shortage, which settles ties.
data Leg { lot: Lot, theirs: Int }

// A trade that could come next with some neighbor.
data Candidate { terms: Terms, packages: Int, theirs: Int }

fn next_trade(basis: Basis, partners: [Prospect], trades: [Trade], gives_away: Bool) -> Trade? {
  claim if result is some(next) {
    is_allowed(next.terms, gives_away) and any neighbor in partners {
      neighbor.id == next.neighbor_id and basis.has_room_for(next.terms, neighbor, trades)
    }
  } else {
    every neighbor in partners { basis.has_nothing_left(neighbor, trades, gives_away) }
  }

  spares = lots_left(food => basis.spare_left(trades, food))
  shortages = lots_left(food => basis.shortage_left(trades, food))
  bests = partners.filter_map(neighbor => {
    some((copy neighbor.id, try best_with(neighbor, spares, shortages, trades, gives_away)))
  })

  prove every neighbor in partners {
    if best_with(neighbor, spares, shortages, trades, gives_away) is none {
      basis.has_nothing_left(neighbor, trades, gives_away)
    }
  }

  // Households' ids sort in the order that they were started.
  (neighbor_id, best) = try bests.min_by(((id, it)) => (it.rank(), id[..]))
  Trade { neighbor_id, terms: best.terms }
}

// `spares` and `shortages` are what's left of ours.
fn best_with(
  neighbor: Prospect,
  spares: [Lot],
  shortages: [Lot],
  trades: [Trade],
  gives_away: Bool,
) -> Candidate? {
  spec theirs = trades.filter(it => it.neighbor_id == neighbor.id)
  claim if result is some(best) {
    is_allowed(best.terms, gives_away)
      and is_among(best.terms.gives, spares)
      and is_among(best.terms.gets, shortages)
  }

  claim if result?.terms.gives is some(lot) {
    lot.packages <= neighbor.listing.shortage(lot.food) - packages_out(theirs, lot.food)
  }

  claim if result?.terms.gets is some(lot) {
    lot.packages <= neighbor.listing.spare(lot.food) - packages_in(theirs, lot.food)
  }

  claim if result is none {
    every lot in shortages {
      packages_in(theirs, lot.food) >= neighbor.listing.spare(lot.food)
    }
  }

  claim if result is none and gives_away {
    every lot in spares {
      packages_out(theirs, lot.food) >= neighbor.listing.shortage(lot.food)
    }
  }

  earlier = trades.filter(it => it.neighbor_id == neighbor.id)
  to_give = legs(spares, food => neighbor.listing.shortage(food) - given(earlier, food))
  to_get = legs(shortages, food => neighbor.listing.spare(food) - gotten(earlier, food))
  best_of(to_give, to_get, gives_away)
}

spec fn Basis.has_room_for(self, deal: Terms, neighbor: Prospect, trades: [Trade]) -> Bool {
  theirs = trades.filter(it => it.neighbor_id == neighbor.id)
  may_give = if deal.gives is some(lot) {
    lot.packages <= @free_to_give(lot.food) - packages_out(trades, lot.food)
      and lot.packages <= neighbor.listing.shortage(lot.food) - packages_out(theirs, lot.food)
  }

  may_give
    and if deal.gets is some(lot) {
      lot.packages <= @still_to_get(lot.food) - packages_in(trades, lot.food)
        and lot.packages <= neighbor.listing.spare(lot.food) - packages_in(theirs, lot.food)
    }
}

fn lots_left(amount: fn(Food) -> Int) -> List<Lot> {
  claim every lot in result { lot.packages == amount(lot.food) }
  claim every food: Food {
    amount(food) <= 0 or any lot in result { lot.food == food }
  }

  Food.all.filter_map(food => if amount(food) > 0 {
    some(Lot { food, packages: amount(food) })
  } else {
    none
  })
}

fn legs(ours: [Lot], their_amount: fn(Food) -> Int) -> List<Leg> {
  claim every leg in result {
    leg.lot.packages <= their_amount(leg.lot.food) and is_among(leg.lot, ours)
  }

  claim if result.is_empty() {
    every lot in ours { their_amount(lot.food) <= 0 }
  }

  ours.filter_map(lot => {
    theirs = their_amount(lot.food)
    some(Leg { lot: Lot { ..lot, packages: try Amount.of(min(lot.packages, theirs)) }, theirs })
  })
}

spec fn is_part_of(part: Lot, whole: Lot) -> Bool {
  part.food == whole.food and part.packages <= whole.packages
}

spec fn is_among(lot: Lot?, lots: [Lot]) -> Bool {
  if lot is some(part) {
    any whole in lots { is_part_of(part, whole) }
  }
}

spec fn fits(lot: Lot?, among: [Leg]) -> Bool {
  if lot is some(part) {
    any leg in among { is_part_of(part, leg.lot) }
  }
}

// The legs are in the food list's order, and min_by takes the first of those that tie.
fn best_of(to_give: [Leg], to_get: [Leg], gives_away: Bool) -> Candidate? {
  claim if result is some(best) {
    is_allowed(best.terms, gives_away)
      and fits(best.terms.gives, to_give)
      and fits(best.terms.gets, to_get)
  } else {
    to_get.is_empty() and (to_give.is_empty() or not gives_away)
  }

  candidates = if to_give.is_empty() {
    to_get.map(leg => gift(Terms { gets: leg.lot }, leg))
  } else if not to_get.is_empty() {
    // Whatever we get, no food of ours makes a larger swap for it than our largest leg does.
    largest = to_give.max_by(it => it.lot.packages) else never
    get = to_get.min_by(it => swap(largest, it).rank()) else never
    to_give.map(give => swap(give, get))
  } else if gives_away {
    to_give.map(leg => gift(Terms { gives: leg.lot }, leg))
  } else {
    return none
  }

  candidates.min_by(it => it.rank())
}

fn gift(deal: Terms, leg: Leg) -> Candidate {
  Candidate { terms: deal, packages: leg.lot.packages, theirs: leg.theirs }
}

fn swap(give: Leg, get: Leg) -> Candidate {
  packages = min(give.lot.packages, get.lot.packages)
  deal = Terms { gives: Lot { ..give.lot, packages }, gets: Lot { ..get.lot, packages } }
  Candidate { terms: deal, packages, theirs: get.theirs }
}

// The lowest comes first: swaps, then gifts to ask for, and then gifts of ours. No trade makes a
// new one possible, so a plan never goes back to an earlier step.
fn Candidate.rank(self) -> (Int, Int, Int) {
  step = if @terms.is_swap() { 1 } else if @terms.gives is none { 2 } else { 3 }
  (step, -@packages, -@theirs)
}

// ## What a plan would do for us

// A food that we're short of today.
pub data Need {
  key food: Food,
  from_offers: Int,
  from_plan: Int,
  missing: Int,
  weeks_now: Int,
  weeks_after: Int,
}

pub Need is fields.Fields

pub fn Basis.needs(self, trades: [Trade]) -> List<Need> {
  @forecasts.filter(it => it.standing is :short(_)).map(current => {
    (food, entry) = (current.food, current.entry)
    (from_offers, from_plan) = (@awaited(food), gotten(trades, food))
    weeks = (
      current.weeks_lasting,
      weeks_lasting(entry.packages + from_offers + from_plan, entry.per_week),
    )
    (some(weeks_now), some(weeks_after)) = weeks else panic("a food that's short is being eaten")
    missing = @shortage_left(trades, food)
    Need { food, from_offers, from_plan, missing, weeks_now, weeks_after }
  })
}

// For each food that's spare today, how much would still be.
pub fn Basis.spares_left(self, trades: [Trade]) -> List<(Food, Int)> {
  @listing.spares.map(lot => (lot.food, @spare_left(trades, lot.food)))
}

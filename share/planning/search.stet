// Finds the best trade that's left, given those that a plan already has.
part of planning

// The most of one food that could go one way. `theirs` is what the neighbor has left of its spare
// or its shortage, which settles ties.
data Leg { lot: Lot, theirs: Int }

// A trade that could come next with some neighbor.
data Candidate { terms: Terms, packages: Int, theirs: Int }

fn next_trade(basis: Basis, partners: [Prospect], trades: [Trade], gives_away: Bool) -> Trade? {
  claim if result is some(next) {
    is_allowed(next.terms, gives_away) and any neighbor in partners {
      neighbor.id == next.neighbor_id and basis.has_room_for(next.terms, neighbor, trades)
    }
  } else {
    every neighbor in partners { basis.has_nothing_left(neighbor, trades, gives_away) }
  }

  spares = lots_left(food => basis.spare_left(trades, food))
  shortages = lots_left(food => basis.shortage_left(trades, food))
  bests = partners.filter_map(neighbor => {
    some((copy neighbor.id, try best_with(neighbor, spares, shortages, trades, gives_away)))
  })

  prove every neighbor in partners {
    if best_with(neighbor, spares, shortages, trades, gives_away) is none {
      basis.has_nothing_left(neighbor, trades, gives_away)
    }
  }

  // Households' ids sort in the order that they were started.
  (neighbor_id, best) = try bests.min_by(((id, it)) => (it.rank(), id[..]))
  Trade { neighbor_id, terms: best.terms }
}

// `spares` and `shortages` are what's left of ours.
fn best_with(
  neighbor: Prospect,
  spares: [Lot],
  shortages: [Lot],
  trades: [Trade],
  gives_away: Bool,
) -> Candidate? {
  spec theirs = trades.filter(it => it.neighbor_id == neighbor.id)
  claim if result is some(best) {
    is_allowed(best.terms, gives_away)
      and is_among(best.terms.gives, spares)
      and is_among(best.terms.gets, shortages)
  }

  claim if result?.terms.gives is some(lot) {
    lot.packages <= neighbor.listing.shortage(lot.food) - packages_out(theirs, lot.food)
  }

  claim if result?.terms.gets is some(lot) {
    lot.packages <= neighbor.listing.spare(lot.food) - packages_in(theirs, lot.food)
  }

  claim if result is none {
    every lot in shortages {
      packages_in(theirs, lot.food) >= neighbor.listing.spare(lot.food)
    }
  }

  claim if result is none and gives_away {
    every lot in spares {
      packages_out(theirs, lot.food) >= neighbor.listing.shortage(lot.food)
    }
  }

  earlier = trades.filter(it => it.neighbor_id == neighbor.id)
  to_give = legs(spares, food => neighbor.listing.shortage(food) - given(earlier, food))
  to_get = legs(shortages, food => neighbor.listing.spare(food) - gotten(earlier, food))
  best_of(to_give, to_get, gives_away)
}

fn lots_left(amount: fn(Food) -> Int) -> List<Lot> {
  claim every lot in result { lot.packages == amount(lot.food) }
  claim every food: Food {
    amount(food) <= 0 or any lot in result { lot.food == food }
  }

  Food.all.filter_map(food => if amount(food) > 0 {
    some(Lot { food, packages: amount(food) })
  } else {
    none
  })
}

fn legs(ours: [Lot], their_amount: fn(Food) -> Int) -> List<Leg> {
  claim every leg in result {
    leg.lot.packages <= their_amount(leg.lot.food) and is_among(leg.lot, ours)
  }

  claim if result.is_empty() {
    every lot in ours { their_amount(lot.food) <= 0 }
  }

  ours.filter_map(lot => {
    theirs = their_amount(lot.food)
    some(Leg { lot: Lot { ..lot, packages: try Amount.of(min(lot.packages, theirs)) }, theirs })
  })
}

// The legs are in the food list's order, and min_by takes the first of those that tie.
fn best_of(to_give: [Leg], to_get: [Leg], gives_away: Bool) -> Candidate? {
  claim if result is some(best) {
    is_allowed(best.terms, gives_away)
      and fits(best.terms.gives, to_give)
      and fits(best.terms.gets, to_get)
  } else {
    to_get.is_empty() and (to_give.is_empty() or not gives_away)
  }

  candidates = if to_give.is_empty() {
    to_get.map(leg => gift(Terms { gets: leg.lot }, leg))
  } else if not to_get.is_empty() {
    // Whatever we get, no food of ours makes a larger swap for it than our largest leg does.
    largest = to_give.max_by(it => it.lot.packages) else never
    get = to_get.min_by(it => swap(largest, it).rank()) else never
    to_give.map(give => swap(give, get))
  } else if gives_away {
    to_give.map(leg => gift(Terms { gives: leg.lot }, leg))
  } else {
    return none
  }

  candidates.min_by(it => it.rank())
}

fn gift(deal: Terms, leg: Leg) -> Candidate {
  Candidate { terms: deal, packages: leg.lot.packages, theirs: leg.theirs }
}

fn swap(give: Leg, get: Leg) -> Candidate {
  packages = min(give.lot.packages, get.lot.packages)
  deal = Terms { gives: Lot { ..give.lot, packages }, gets: Lot { ..get.lot, packages } }
  Candidate { terms: deal, packages, theirs: get.theirs }
}

// The lowest comes first: swaps, then gifts to ask for, and then gifts of ours. No trade makes a
// new one possible, so a plan never goes back to an earlier step.
fn Candidate.rank(self) -> (Int, Int, Int) {
  step = if @terms.is_swap() { 1 } else if @terms.gives is none { 2 } else { 3 }
  (step, -@packages, -@theirs)
}

// ## The terms that the search's claims use

spec fn Basis.has_room_for(self, deal: Terms, neighbor: Prospect, trades: [Trade]) -> Bool {
  theirs = trades.filter(it => it.neighbor_id == neighbor.id)
  may_give = if deal.gives is some(lot) {
    lot.packages <= @free_to_give(lot.food) - packages_out(trades, lot.food)
      and lot.packages <= neighbor.listing.shortage(lot.food) - packages_out(theirs, lot.food)
  }

  may_give
    and if deal.gets is some(lot) {
      lot.packages <= @still_to_get(lot.food) - packages_in(trades, lot.food)
        and lot.packages <= neighbor.listing.spare(lot.food) - packages_in(theirs, lot.food)
    }
}

spec fn is_part_of(part: Lot, whole: Lot) -> Bool {
  part.food == whole.food and part.packages <= whole.packages
}

spec fn is_among(lot: Lot?, lots: [Lot]) -> Bool {
  if lot is some(part) {
    any whole in lots { is_part_of(part, whole) }
  }
}

spec fn fits(lot: Lot?, among: [Leg]) -> Bool {
  if lot is some(part) {
    any leg in among { is_part_of(part, leg.lot) }
  }
}

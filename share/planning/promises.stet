// The terms in which `plan` makes its promises. They're written from the rules, and share none of
// the planner's sums.
part of planning

pub spec fn packages_out(trades: [Trade], food: Food) -> Int {
  trades.sum(it => max(0, -it.terms.gain(food)))
}

pub spec fn packages_in(trades: [Trade], food: Food) -> Int {
  trades.sum(it => max(0, it.terms.gain(food)))
}

spec fn Basis.free_to_give(self, food: Food) -> Int {
  max(0, @listing.spare(food) - @counted.sum(deal => max(0, -deal.gain(food))))
}

spec fn Basis.still_to_get(self, food: Food) -> Int {
  max(0, @listing.shortage(food) - @counted.sum(deal => max(0, deal.gain(food))))
}

pub spec fn Basis.is_within_ours(self, trades: [Trade]) -> Bool {
  every food: Food {
    packages_out(trades, food) <= @free_to_give(food)
      and packages_in(trades, food) <= @still_to_get(food)
  }
}

pub spec fn Basis.has_one_listing_each(self) -> Bool {
  every one in @neighbors {
    every other in @neighbors { one.id != other.id or identical(one.listing, other.listing) }
  }
}

pub spec fn Prospect.is_within_theirs(self, trades: [Trade]) -> Bool {
  ours = trades.filter(it => it.neighbor_id == @id)
  every food: Food {
    packages_in(ours, food) <= @listing.spare(food)
      and packages_out(ours, food) <= @listing.shortage(food)
  }
}

spec fn Prospect.is_included(self, choices: Choices) -> Bool {
  @open_offers.is_empty() and (choices.is_in.get(@id) else (not @has_declined))
}

spec fn Basis.includes(self, id: Str, choices: Choices) -> Bool {
  any neighbor in @neighbors { neighbor.id == id and neighbor.is_included(choices) }
}

// A swap is even, and we give a gift only if we chose to.
spec fn is_allowed(deal: Terms, gives_away: Bool) -> Bool {
  match (deal.gives, deal.gets) {
    (some(out), some(back)) => out.packages == back.packages
    (some(_), none) => gives_away
    (none, _) => true
  }
}

spec fn Basis.has_nothing_left(
  self,
  neighbor: Prospect,
  trades: [Trade],
  gives_away: Bool,
) -> Bool {
  theirs = trades.filter(it => it.neighbor_id == neighbor.id)
  every food: Food {
    (packages_in(trades, food) >= @still_to_get(food)
        or packages_in(theirs, food) >= neighbor.listing.spare(food))
      and (not gives_away
        or packages_out(trades, food) >= @free_to_give(food)
        or packages_out(theirs, food) >= neighbor.listing.shortage(food))
  }
}

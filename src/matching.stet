// Suggests trades between two households. It reads only their listings, so a suggestion gives
// nothing else away.
import ../share/foods { Food }
import ../share/terms { Listing, Lot, Terms, has_no_repeats }

// Pairs off what each can do for the other, largest first, in even swaps. A food that's left over
// is suggested as a gift.
pub fn suggest(mine: Listing, theirs: Listing) -> List<Terms> {
  proved require mine.has_each_food_once() and theirs.has_each_food_once()

  // Nobody is asked for more than they can spare, or offered more than they're short of.
  claim every deal in result {
    fits(deal.gives, mine, theirs) and fits(deal.gets, theirs, mine)
  }

  // If each can spare something that the other is short of, there's a swap.
  claim if can_help(mine, theirs) and can_help(theirs, mine) {
    result.size > 0 and result[0].is_swap()
  }

  // A swap is package for package, and each suggestion is as large as it can be.
  claim every deal in result { is_full_size(deal, mine, theirs) }

  // Every food that could help is suggested, as a gift if need be.
  claim every food: Food {
    if most_helpful(food, mine, theirs) > 0 {
      any deal in result { deal.gives?.food == food }
    }
  }

  claim every food: Food {
    if most_helpful(food, theirs, mine) > 0 {
      any deal in result { deal.gets?.food == food }
    }
  }

  // No spares are suggested twice, so the two households could make all of these trades.
  claim every i in 0..result.size {
    every j in 0..i {
      not is_same_food(result[j].gives, result[i].gives)
        and not is_same_food(result[j].gets, result[i].gets)
    }
  }

  // Gifts go only one way, since two that crossed should have been a swap.
  claim result.all(deal => deal.gives is not none) or result.all(deal => deal.gets is not none)

  (to_give, to_get) = (helpful_lots(mine, theirs), helpful_lots(theirs, mine))
  List.filled_by(max(to_give.size, to_get.size), i => evened(to_give.get(i), to_get.get(i)))
}

fn helpful_lots(giver: Listing, receiver: Listing) -> List<Lot> {
  proved require has_no_repeats(giver.spares)
  claim every lot in result { fits(lot, giver, receiver) }
  claim if can_help(giver, receiver) { result.size > 0 }
  claim every lot in result { lot.packages == most_helpful(lot.food, giver, receiver) }
  claim every food: Food {
    if most_helpful(food, giver, receiver) > 0 {
      any lot in result { lot.food == food }
    }
  }

  claim has_no_repeats(result)

  lots = giver.spares.filter_map(spare => {
    shortage = try receiver.shortages.first_where(it => it.food == spare.food)
    some(at_most(spare, shortage))
  })

  lots.sorted_by(lot => -lot.packages)
}

fn evened(gives: Lot?, gets: Lot?) -> Terms {
  (some(given), some(gotten)) = (gives, gets) else return Terms { gives, gets }
  Terms { gives: at_most(given, gotten), gets: at_most(gotten, given) }
}

fn at_most(lot: Lot, limit: Lot) -> Lot {
  Lot { ..lot, packages: min(lot.packages, limit.packages) }
}

spec fn most_helpful(food: Food, giver: Listing, receiver: Listing) -> Int {
  min(giver.spare(food), receiver.shortage(food))
}

spec fn is_full_size(deal: Terms, mine: Listing, theirs: Listing) -> Bool {
  match (deal.gives, deal.gets) {
    (some(given), some(gotten)) => given.packages == gotten.packages
      and given.packages
        == min(most_helpful(given.food, mine, theirs), most_helpful(gotten.food, theirs, mine))
    (some(given), none) => given.packages == most_helpful(given.food, mine, theirs)
    (none, some(gotten)) => gotten.packages == most_helpful(gotten.food, theirs, mine)
    (none, none) => false
  }
}

spec fn is_same_food(one: Lot?, other: Lot?) -> Bool {
  one is not none and one?.food == other?.food
}

spec fn fits(lot: Lot?, giver: Listing, receiver: Listing) -> Bool {
  if lot is some(moved) {
    covers(giver.spares, moved) and covers(receiver.shortages, moved)
  }
}

spec fn covers(lots: [Lot], moved: Lot) -> Bool {
  any lot in lots { lot.food == moved.food and lot.packages >= moved.packages }
}

spec fn can_help(giver: Listing, receiver: Listing) -> Bool {
  any spare in giver.spares {
    any shortage in receiver.shortages { spare.food == shortage.food }
  }
}

// Suggests trades between two households. It reads only their listings, so a suggestion gives
// nothing else away.
import ../share/terms { Listing, Lot, Terms }

// Pairs off what each can do for the other, largest first, in even swaps. A food that's left over
// is suggested as a gift.
pub fn suggest(mine: Listing, theirs: Listing) -> List<Terms> {
  // Nobody is asked for more than they can spare, or offered more than they're short of.
  claim every deal in result {
    fits(deal.gives, mine, theirs) and fits(deal.gets, theirs, mine)
  }

  // If each can spare something that the other is short of, there's a swap.
  claim if can_help(mine, theirs) and can_help(theirs, mine) {
    result.size > 0 and result[0].is_swap()
  }

  (to_give, to_get) = (helpful_lots(mine, theirs), helpful_lots(theirs, mine))
  List.filled_by(max(to_give.size, to_get.size), i => evened(to_give.get(i), to_get.get(i)))
}

fn helpful_lots(giver: Listing, receiver: Listing) -> List<Lot> {
  claim every lot in result { fits(lot, giver, receiver) }
  claim if can_help(giver, receiver) { result.size > 0 }

  lots = giver.spares.filter_map(spare => {
    shortage = try receiver.shortages.first_where(it => it.food == spare.food)
    some(at_most(spare, shortage))
  })

  lots.sorted_by(lot => -lot.packages)
}

fn evened(gives: Lot?, gets: Lot?) -> Terms {
  (some(given), some(gotten)) = (gives, gets) else return Terms { gives, gets }
  Terms { gives: at_most(given, gotten), gets: at_most(gotten, given) }
}

fn at_most(lot: Lot, limit: Lot) -> Lot {
  Lot { ..lot, packages: min(lot.packages, limit.packages) }
}

spec fn fits(lot: Lot?, giver: Listing, receiver: Listing) -> Bool {
  if lot is some(moved) {
    covers(giver.spares, moved) and covers(receiver.shortages, moved)
  }
}

spec fn covers(lots: [Lot], moved: Lot) -> Bool {
  any lot in lots { lot.food == moved.food and lot.packages >= moved.packages }
}

spec fn can_help(giver: Listing, receiver: Listing) -> Bool {
  any spare in giver.spares {
    any shortage in receiver.shortages { spare.food == shortage.food }
  }
}

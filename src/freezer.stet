// All the food that one household has put away.
import time { Date }
import ../share/foods { Food }
import ../share/stock { Stock }
import ../share/terms { Amount, Listing, Lot, Terms }

pub data Freezer { stocks: Map<Food, Stock> = Map() }

// A food that isn't listed is like one that has run out and needs a new date.
pub fn Freezer.stock(self, food: Food, today: Date) -> Stock {
  @stocks.get(food) else Stock { packages: 0, per_week: 0, harvest: today, as_of: today }
}

pub fn Freezer.spare(self, food: Food, today: Date) -> Size { @stock(food, today).spare(today) }

pub fn Freezer.shortage(self, food: Food, today: Date) -> Size {
  @stock(food, today).shortage(today)
}

pub fn Freezer.listing(self, today: Date) -> Listing {
  claim every lot in result.spares { lot.packages == @spare(lot.food, today) }
  claim every lot in result.shortages { lot.packages == @shortage(lot.food, today) }

  listed = Food.all.filter(food => @stocks.has(food))
  Listing {
    spares: listed.filter_map(food => lot_of(food, @spare(food, today))),
    shortages: listed.filter_map(food => lot_of(food, @shortage(food, today))),
  }
}

fn lot_of(food: Food, packages: Size) -> Lot? { Lot { food, packages: try Amount.of(packages) } }

// ## Trading

pub fn Freezer.can_spare(self, lot: Lot?, today: Date) -> Bool {
  given = lot else return true
  given.packages <= @spare(given.food, today)
}

pub fn Freezer.after_trade(self, deal: Terms, today: Date) -> Freezer {
  require @can_spare(deal.gives, today)

  // Each count changes by just what was agreed, and nothing else about the food does.
  claim every food: Food {
    (was, now) = (@stock(food, today), result.stock(food, today))
    now.on_hand(today) == was.on_hand(today) + deal.gain(food)
      and now.per_week == was.per_week
      and now.harvest == was.harvest
  }

  // The household isn't short of what it gave, nor any shorter of anything else.
  claim if deal.gives is some(given) { result.shortage(given.food, today) == 0 }
  claim every food: Food { result.shortage(food, today) <= @shortage(food, today) }

  var traded = copy self
  if deal.gives is some(lot) {
    traded.stocks[lot.food] = @stock(lot.food, today).plus(-lot.packages, today)
  }

  if deal.gets is some(lot) {
    traded.stocks[lot.food] = @stock(lot.food, today).plus(lot.packages, today)
  }

  traded
}

pub proof fn no_package_is_made_or_lost(deal: Terms, food: Food) {
  claim deal.gain(food) + deal.flipped().gain(food) == 0
}

// All the food that one household has put away.
import time { Date }
import ../share/foods { Food }
import ../share/forecasting { Forecast, forecast }
import ../share/stock { Stock }
import ../share/terms { Amount, Listing, Lot, Terms, has_no_repeats }

pub data Freezer { stocks: Map<Food, Stock> = Map() }

// A food that isn't listed is like one that has run out and needs a new date.
pub fn Freezer.stock(self, food: Food, today: Date) -> Stock {
  @stocks.get(food) else Stock { packages: 0, per_week: 0, harvest: today, as_of: today }
}

pub fn Freezer.spare(self, food: Food, today: Date) -> Size { @stock(food, today).spare(today) }

pub fn Freezer.shortage(self, food: Food, today: Date) -> Size {
  @stock(food, today).shortage(today)
}

pub fn Freezer.listing(self, today: Date) -> Listing {
  // Each amount is exact, and nothing is left out or listed twice.
  claim every food: Food { result.spare(food) == @spare(food, today) }
  claim every food: Food { result.shortage(food) == @shortage(food, today) }
  claim result.has_each_food_once()

  // The foods are always in the same order, so that can't hint at a count.
  claim is_in_order(result.spares) and is_in_order(result.shortages)

  listed = Food.all.filter(food => @stocks.has(food))
  Listing {
    spares: lots_of(listed, food => @spare(food, today)),
    shortages: lots_of(listed, food => @shortage(food, today)),
  }
}

fn lots_of(foods: [Food], amount: fn(Food) -> Size) -> List<Lot> {
  proved require every i in 0..foods.size {
    every j in 0..i { Int(foods[j]) < Int(foods[i]) }
  }

  claim every lot in result { lot.packages == amount(lot.food) }
  claim every food in foods {
    amount(food) == 0 or any lot in result { lot.food == food }
  }

  claim is_in_order(result)

  foods.filter_map(food => some(Lot { food, packages: try Amount.of(amount(food)) }))
}

spec fn is_in_order(lots: [Lot]) -> Bool {
  every i in 0..lots.size {
    every j in 0..i { Int(lots[j].food) < Int(lots[i].food) }
  }
}

// ## Trading

pub fn Freezer.can_spare(self, lot: Lot?, today: Date) -> Bool {
  // The rule about accepting calls this, so only this claim would notice a mistake in it.
  claim result == if lot is some(given) { given.packages <= @stock(given.food, today).spare(today) }

  given = lot else return true
  given.packages <= @spare(given.food, today)
}

pub fn Freezer.after_trade(self, deal: Terms, today: Date) -> Freezer {
  require @can_spare(deal.gives, today)

  // Each count changes by just what was agreed, and nothing else about the food does.
  claim every food: Food {
    (was, now) = (@stock(food, today), result.stock(food, today))
    now.on_hand(today) == was.on_hand(today) + deal.gain(food)
      and now.per_week == was.per_week
      and now.harvest == was.harvest
  }

  // The household isn't short of what it gave, nor any shorter of anything else.
  claim if deal.gives is some(given) { result.shortage(given.food, today) == 0 }
  claim every food: Food { result.shortage(food, today) <= @shortage(food, today) }

  var traded = copy self
  if deal.gives is some(lot) {
    traded.stocks[lot.food] = @stock(lot.food, today).plus(-lot.packages, today)
  }

  if deal.gets is some(lot) {
    traded.stocks[lot.food] = @stock(lot.food, today).plus(lot.packages, today)
  }

  traded
}

pub proof fn no_package_is_made_or_lost(deal: Terms, food: Food) {
  claim deal.gain(food) + deal.flipped().gain(food) == 0
}

// Nothing calls this. It proves that the page's preview of a trade is the forecast that the server
// gives afterward, apart from the count's date, which a preview doesn't show.
pub fn a_preview_comes_true(mine: Freezer, deal: Terms, food: Food, today: Date) -> Bool {
  claim result

  if not mine.can_spare(deal.gives, today) { return true }
  before = forecast(food, mine.stock(food, today), today)
  after = forecast(food, mine.after_trade(deal, today).stock(food, today), today)
  before.after_trade(deal) == Forecast { ..after, as_of: before.as_of }
}

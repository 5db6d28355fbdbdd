// All the food that one household has put away.
import time { Date }
import ../share/foods { Food }
import ../share/stock { Stock }
import ../share/terms { Amount, Listing, Lot }

pub data Freezer { stocks: Map<Food, Stock> = Map() }

// A food that isn't listed is like one that has run out and needs a new date.
pub fn Freezer.stock(self, food: Food, today: Date) -> Stock {
  @stocks.get(food) else Stock { packages: 0, per_week: 0, harvest: today, as_of: today }
}

pub fn Freezer.spare(self, food: Food, today: Date) -> Size { @stock(food, today).spare(today) }

pub fn Freezer.shortage(self, food: Food, today: Date) -> Size {
  @stock(food, today).shortage(today)
}

pub fn Freezer.listing(self, today: Date) -> Listing {
  claim every lot in result.spares { lot.packages == @spare(lot.food, today) }
  claim every lot in result.shortages { lot.packages == @shortage(lot.food, today) }

  listed = Food.all.filter(food => @stocks.has(food))
  Listing {
    spares: listed.filter_map(food => lot_of(food, @spare(food, today))),
    shortages: listed.filter_map(food => lot_of(food, @shortage(food, today))),
  }
}

fn lot_of(food: Food, packages: Size) -> Lot? { Lot { food, packages: try Amount.of(packages) } }

// The arithmetic for one food in one freezer. The server decides by it, and the page previews with
// it.
import time { Date }

pub type Hundredths = Decimal(2)

// A household that opens a package every other week eats 0.5 a week.
pub type PerWeek = Hundredths where 0 <= it.units <= 9_900, "Enter a number from 0 to 99."

// `packages` is how many there were on the day `as_of`, when they were last counted or traded.
pub data Stock { packages: Size, per_week: PerWeek, harvest: Date, as_of: Date }

// Part of a week counts as a whole one. This is 0 or less once the harvest has come.
pub fn weeks_until(harvest: Date, today: Date) -> Int {
  claim (result - 1) * 7 < time.days_between(today, harvest) <= result * 7

  time.days_between(today, harvest).ceil_div(7)
}

// Part of a package counts as a whole one, since nobody can give away the rest of it.
pub fn eaten_in(weeks: Int, per_week: PerWeek) -> Int {
  claim (result - 1) * 100 < weeks * per_week.units <= result * 100

  (weeks * per_week.units).ceil_div(100)
}

// How many full weeks the packages feed a household, or none if it doesn't eat them.
pub fn weeks_lasting(packages: Size, per_week: PerWeek) -> Int? {
  claim (result is none) == (per_week.units == 0)
  claim if result is some(weeks) {
    weeks * per_week.units <= packages * 100 < (weeks + 1) * per_week.units
  }

  if per_week.units == 0 { none } else { packages * 100 / per_week.units }
}

// After the harvest this is negative, so the difference between two days is always what was eaten
// between them.
fn Stock.still_to_eat(self, day: Date) -> Int { eaten_in(weeks_until(@harvest, day), @per_week) }

// A week's eating comes off the count each time the harvest comes a week closer.
pub fn Stock.on_hand(self, today: Date) -> Size {
  spec weeks_then = weeks_until(@harvest, @as_of)
  spec weeks_now = weeks_until(@harvest, today)
  spec hundredths_eaten = max(0, weeks_then - weeks_now) * @per_week.units

  claim result <= @packages
  claim if time.days_between(@as_of, today) <= 0 {
    result == @packages
  } else {
    result == max(0, @packages - eaten_in(weeks_then, @per_week) + eaten_in(weeks_now, @per_week))
  }

  // However many weeks pass, rounding never adds up to a whole package, either way.
  claim (@packages - result - 1) * 100 < hundredths_eaten
  claim result == 0 or (@packages - result + 1) * 100 > hundredths_eaten

  eaten = max(0, @still_to_eat(@as_of) - @still_to_eat(today))
  max(0, @packages - eaten)
}

// Once the harvest date has come, nobody knows how long the food has to last.
pub fn Stock.needs_new_date(self, today: Date) -> Bool { weeks_until(@harvest, today) <= 0 }

// What the household will eat before its next harvest.
pub fn Stock.needed(self, today: Date) -> Size { max(0, @still_to_eat(today)) }

pub fn Stock.spare(self, today: Date) -> Size {
  spec kept = @on_hand(today) - result
  spec days = time.days_between(today, @harvest)

  // Just the packages beyond what the household will eat are spare.
  claim if days > 0 {
    result == max(0, @on_hand(today) - eaten_in(weeks_until(@harvest, today), @per_week))
  }

  // A household that gives away all of its spares can still eat on every day until the harvest.
  claim if result > 0 {
    days > 0 and kept >= 0 and kept * 700 >= days * @per_week.units
  }

  if @needs_new_date(today) { 0 } else { max(0, @on_hand(today) - @needed(today)) }
}

pub fn Stock.shortage(self, today: Date) -> Size {
  claim result == max(0, eaten_in(weeks_until(@harvest, today), @per_week) - @on_hand(today))
  claim result == 0 or @spare(today) == 0

  max(0, @needed(today) - @on_hand(today))
}

pub fn Stock.lasts(self, today: Date) -> Int? { weeks_lasting(@on_hand(today), @per_week) }

pub fn Stock.plus(self, packages: Int, today: Date) -> Stock {
  claim result.on_hand(today) == @on_hand(today) + packages
  claim if packages >= -@spare(today) { result.shortage(today) <= @shortage(today) }

  Stock { ..self, packages: @on_hand(today) + packages, as_of: today }
}

// The server dates each count the day that it's saved, which is a rule in src/rules.stet.
pub proof fn waiting_makes_nothing_spare(stock: Stock, earlier: Date, later: Date) {
  require time.days_between(stock.as_of, earlier) >= 0 and time.days_between(earlier, later) >= 0
  claim stock.spare(later) <= stock.spare(earlier)
  claim stock.needs_new_date(later) or stock.spare(later) == stock.spare(earlier)
}

// A trade dates the count afresh, which mustn't skip a week's eating or take it off twice.
pub proof fn redating_changes_no_count(stock: Stock, traded: Date, later: Date) {
  require time.days_between(stock.as_of, traded) >= 0 and time.days_between(traded, later) >= 0
  claim stock.plus(0, traded).on_hand(later) == stock.on_hand(later)
}

pub proof fn a_giver_never_runs_short(stock: Stock, given: Size, traded: Date, later: Date) {
  require 0 < given <= stock.spare(traded) and time.days_between(traded, later) >= 0
  claim stock.plus(-given, traded).shortage(later) == 0
}

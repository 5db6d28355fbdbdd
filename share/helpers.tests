// Plain values, for the tests of both share/ and src/. The other helpers are in src/helpers/.
import time { Date }
import ./foods { Food }
import ./stock { PerWeek, Stock }
import ./terms { Amount, Lot, Terms }

// Day 0 is the day on which every scene starts.
pub fn day(number: Int) -> Date {
  Date { year: 2027, month: 3, day: 1 }.plus_days(number) else panic("out of range")
}

// A stock that was counted on day 0.
pub fn counted(packages: Size, per_week: PerWeek, harvest_day: Int) -> Stock {
  Stock { packages, per_week, harvest: day(harvest_day), as_of: day(0) }
}

pub fn lot(packages: Amount, food: Food) -> Lot { Lot { food, packages } }

// Such as "12 salmon for 12 moose", "ask 5 blueberries" or "give 7 salmon".
pub fn in_words(deal: Terms) -> Text {
  match (deal.gives, deal.gets) {
    (some(out), some(back)) => "{out.packages} {out.food.name} for {back.packages} {back.food.name}"
    (some(out), none) => "give {out.packages} {out.food.name}"
    (none, some(back)) => "ask {back.packages} {back.food.name}"
    (none, none) => never
  }
}

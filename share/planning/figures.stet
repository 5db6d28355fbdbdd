// What a plan would do for us, as it's shown under the trades.
part of planning

// A food that we're short of today.
pub data Need {
  key food: Food,
  from_offers: Int,
  from_plan: Int,
  missing: Int,
  weeks_now: Int,
  weeks_after: Int,
}

pub Need is fields.Fields

pub fn Basis.needs(self, trades: [Trade]) -> List<Need> {
  @forecasts.filter(it => it.standing is :short(_)).map(current => {
    (food, entry) = (current.food, current.entry)
    (from_offers, from_plan) = (@awaited(food), gotten(trades, food))
    weeks = (
      current.weeks_lasting,
      weeks_lasting(entry.packages + from_offers + from_plan, entry.per_week),
    )
    (some(weeks_now), some(weeks_after)) = weeks else panic("a food that's short is being eaten")
    missing = @shortage_left(trades, food)
    Need { food, from_offers, from_plan, missing, weeks_now, weeks_after }
  })
}

// For each food that's spare today, how much would still be.
pub fn Basis.spares_left(self, trades: [Trade]) -> List<(Food, Int)> {
  @listing.spares.map(lot => (lot.food, @spare_left(trades, lot.food)))
}

// What a household is shown about one of its own foods, today and after a trade.
import fields
import time { Date }
import ./foods { Food }
import ./stock { PerWeek, Stock, eaten_in, weeks_lasting, weeks_until }
import ./terms { Terms }

pub type Count = Int where it >= 0, "Enter 0 or more."

// What a household says about one food.
pub data Entry { packages: Count, per_week: PerWeek, harvest: Date }

pub type Standing = needs_new_date | short(Int) | enough | spare(Int)

// An entry as it stands today, with what follows from it.
pub data Forecast {
  key food: Food,
  entry: Entry,
  as_of: Date,
  weeks_to_harvest: Int,
  weeks_lasting: Int?,
  standing: Standing,
}

pub Forecast is fields.Fields

pub fn forecast(food: Food, saved: Stock, today: Date) -> Forecast {
  Forecast {
    food,
    entry: entry_for(saved, today),
    as_of: saved.as_of,
    weeks_to_harvest: max(0, weeks_until(saved.harvest, today)),
    weeks_lasting: saved.lasts(today),
    standing: standing(saved, today),
  }
}

pub fn entry_for(saved: Stock, today: Date) -> Entry {
  Entry { packages: saved.on_hand(today), per_week: saved.per_week, harvest: saved.harvest }
}

fn standing(saved: Stock, today: Date) -> Standing {
  if saved.needs_new_date(today) { return :needs_new_date }
  if saved.shortage(today) > 0 { return :short(saved.shortage(today)) }
  if saved.spare(today) > 0 { :spare(saved.spare(today)) } else { :enough }
}

// The page's preview of a trade. It's none if the household hasn't that many packages to give.
pub fn Forecast.after_trade(self, deal: Terms) -> Forecast? {
  packages = try Size.of(@entry.packages + deal.gain(@food))
  left_over = packages - eaten_in(@weeks_to_harvest, @entry.per_week)
  Forecast {
    ..self,
    entry: Entry { ..@entry, packages },
    weeks_lasting: weeks_lasting(packages, @entry.per_week),
    standing: if @standing is :needs_new_date { :needs_new_date } else { standing_with(left_over) },
  }
}

fn standing_with(left_over: Int) -> Standing {
  if left_over < 0 { return :short(-left_over) }
  if left_over > 0 { :spare(left_over) } else { :enough }
}

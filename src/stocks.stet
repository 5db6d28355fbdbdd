// A household's own freezer: reading it, and adding, recounting and removing a food.
import calls { Edit, Seen }
import time { Date }
import server/backend { Now, User }
import ../share/foods { Food }
import ../share/forecasting { Entry, Forecast, entry_for, forecast }
import ../share/stock { Stock }
import ../share/terms { Listing }
import ./access
import ./alaska
import ./handovers { Outstanding, check_allowed_for, is_confirmed }
import ./state { State }

pub data Outlook { today: Date, forecasts: List<Forecast>, listing: Listing }

const max_count = 9_999
const max_days_to_harvest = 731

export query outlook(user: User, db: State, now: Now) -> Outlook {
  (mine, today) = (access.own_freezer(db, access.home(db, user)), alaska.date(now))
  forecasts = Food.all.filter_map(food => some(forecast(food, try mine.stocks.get(food), today)))
  Outlook { today, forecasts, listing: mine.listing(today) }
}

export mutation add(
  user: User,
  edit db: State,
  now: Now,
  food: Food,
  entry: Entry,
  allowed_for: Outstanding? = none,
) {
  claim if succeeds {
    is_confirmed(old db, (old db).household_of(user.id), food, allowed_for)
  }

  home = access.home(db, user)
  var mine = access.own_freezer(db, home)
  if mine.stocks.has(food) {
    fail calls.invalid("You already list {food.noun()}. Update that instead.", field: "food")
  }

  mine.stocks[food] = counted_today(entry, alaska.date(now), current_count: 0)
  check_allowed_for(db, home, food, allowed_for, now)
  db.put_freezer(home.id, mine)
}

// An Edit can't overwrite a housemate's count, or a trade that was accepted while it was typed.
export mutation update(
  user: User,
  edit db: State,
  now: Now,
  food: Food,
  change: Edit<Entry>,
  allowed_for: Outstanding? = none,
) -> Entry {
  spec count_before = own_stock(old db, user, food)?.on_hand(alaska.date(now))
  claim if succeeds {
    own_stock(db, user, food)?.packages == count_before
      or is_confirmed(old db, (old db).household_of(user.id), food, allowed_for)
  }

  (home, today) = (access.home(db, user), alaska.date(now))
  var mine = access.own_freezer(db, home)
  saved = mine.stocks.get(food) else fail calls.not_found("That's no longer in your freezer.")
  current = entry_for(saved, today)
  entry = change.over(current)
  mine.stocks[food] = counted_today(entry, today, current_count: current.packages)
  if entry.packages != current.packages { check_allowed_for(db, home, food, allowed_for, now) }
  db.put_freezer(home.id, mine)
  entry
}

export mutation remove(user: User, edit db: State, now: Now, food: Food, seen: Seen<Entry>) {
  home = access.home(db, user)
  var mine = access.own_freezer(db, home)
  removed = mine.stocks.swap_remove(food) else return
  seen.check_unchanged(entry_for(removed, alaska.date(now)))
  db.put_freezer(home.id, mine)
}

// The limits only catch slips of the finger. A trade may take a count past its limit, since
// refusing one for that would tell a neighbor about the count. It can then be kept or lowered.
fn counted_today(entry: Entry, today: Date, current_count: Int) -> Stock {
  Entry { packages, per_week, harvest } = entry
  days = time.days_between(today, harvest)
  if packages > max(max_count, current_count) {
    fail calls.invalid("Enter up to 9,999 packages.", field: "packages")
  }

  if days <= 0 {
    fail calls.invalid("Choose a date after today.", field: "harvest")
  }

  if days > max_days_to_harvest {
    fail calls.invalid("Choose a date within two years.", field: "harvest")
  }

  Stock { packages, per_week, harvest, as_of: today }
}

spec fn own_stock(db: State, user: User, food: Food) -> Stock? {
  db.open_freezer(db.household_of(user.id)).stocks.get(food)
}

// Stocking a household's freezer, and reading it back.
import calls { Edit }
import test_tabs { BrowserTab }
import server/scenarios { TestClient }
import ../../share/foods { Food }
import ../../share/forecasting { Count, Entry, Forecast }
import ../../share/helpers { day }
import ../../share/stock { PerWeek }
import ../handovers { Outstanding }
import ../stocks

// Unless a test says otherwise, the harvest is ten weeks off.
const usual_harvest_day = 70

pub fn entry_of(packages: Count, per_week: PerWeek, harvest_day: Int = usual_harvest_day) -> Entry {
  Entry { packages, per_week, harvest: day(harvest_day) }
}

pub fn put_away(
  client: TestClient,
  food: Food,
  packages: Count,
  per_week: PerWeek,
  harvest_day: Int = usual_harvest_day,
) {
  client.send(Server.stocks.add(food, entry_of(packages, per_week, harvest_day)))
}

// Each food is eaten at 1 a week, with its harvest 140 days off, so 20 packages are needed.
pub fn fill(client: TestClient, foods: List<(Food, Size)>, today: Int = 0) {
  for (food, packages) in foods {
    put_away(client, food, packages, 1, harvest_day: today + 140)
  }
}

// This allows for whatever is still to hand over.
pub fn recount(client: TestClient, food: Food, packages: Count) {
  was = forecast_of(client, food).entry
  change = Edit.of(was, Entry { ..was, packages })
  _ = client.send(Server.stocks.update(food, change, outstanding_of(client, food)))
}

pub fn outstanding_of(client: TestClient, food: Food) -> Outstanding? {
  client.send(Server.handovers.totals()).first_where(it => it.food == food)
}

pub fn forecast_of(client: TestClient, food: Food) -> Forecast {
  client.send(Server.stocks.outlook()).forecasts.first_where(it => it.food == food)
    else panic("it isn't listed")
}

pub fn count_of(client: TestClient, food: Food) -> Int { forecast_of(client, food).entry.packages }

// The first household's count of each food, then the second's, and so on.
pub fn counts_of(clients: [TestClient], foods: [Food]) -> List<Int> {
  clients.flat_map(client => foods.map(food => count_of(client, food)))
}

// ## The form that updates a food

pub const count_field = "Packages you have"
pub const rate_field = "Packages you eat each week"
pub const date_field = "When you expect more"

pub fn update_form(client: TestClient, food: Food) -> BrowserTab {
  tab = client.open_tab("/")
  tab.click("Update {food.noun()}")
  tab
}

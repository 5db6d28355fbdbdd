import server/scenarios { TestClient, anonymous, kill, start, wait }
import ../share/stock { day }
import ./account { joined }
import ./households { household }
import ./main { play }

with scenarios

// Unless a test says otherwise, the harvest is ten weeks off.
pub fn entry_of(packages: Count, per_week: PerWeek, harvest_day: Int = 70) -> Entry {
  Entry { packages, per_week, harvest: day(harvest_day) }
}

pub fn put_away(client: TestClient, food: Food, packages: Count, per_week: PerWeek) {
  client.send(Server.stocks.add(food, entry_of(packages, per_week)))
}

pub fn recount(client: TestClient, food: Food, packages: Count) {
  was = forecast_of(client, food).entry
  _ = client.send(Server.stocks.update(food, Edit.of(was, Entry { ..was, packages })))
}

pub fn forecast_of(client: TestClient, food: Food) -> Forecast {
  client.send(Server.stocks.outlook()).forecasts.first_where(it => it.food == food)
    else panic("it isn't listed")
}

pub fn count_of(client: TestClient, food: Food) -> Int { forecast_of(client, food).entry.packages }

test "an entry that can't be right is refused, with the reason" {
  play(() => {
    ann = household("Ann")
    put_away(ann, :salmon, 30, 2)
    expect put_away(ann, :salmon, 5, 1) fails e
      and e.message == "You already list salmon. Update that instead."

    for (entry, reason) in [
      (entry_of(5, 1, 0), "Choose a date after today."),
      (entry_of(5, 1, 732), "Choose a date within two years."),
      (entry_of(10_000, 1), "Enter up to 9,999 packages."),
    ] {
      expect ann.send(Server.stocks.add(:moose, entry)) fails e and e.message == reason
      expect ann.send(Server.stocks.update(:salmon, Edit.of(entry_of(30, 2), entry))) fails e
        and e.message == reason
    }

    ann.send(Server.stocks.add(:moose, entry_of(9_999, 99, 731)))
    ann.send(Server.stocks.add(:cod, entry_of(0, 0, 1)))
  })
}

test "a screen that's out of date can't overwrite or remove a newer count" {
  play(() => {
    ann = household("Ann")
    put_away(ann, :salmon, 30, 2)
    recount(ann, :salmon, 25)
    expect ann.send(
      Server.stocks.update(:salmon, Edit.of(entry_of(30, 2), entry_of(29, 2)))
    ) fails e and e.code == "changed_elsewhere"
    expect ann.send(Server.stocks.remove(:salmon, Seen.of(entry_of(30, 2)))) fails e
      and e.code == "changed_elsewhere"
    expect count_of(ann, :salmon) == 25
  })
}

test "a count lasts through a restart, goes down each week, and starts again from a recount" {
  play(() => {
    ann = household("Ann")
    put_away(ann, :salmon, 30, 2)
    kill()
    wait(24h * 7)
    start([])
    expect count_of(ann, :salmon) == 28 and forecast_of(ann, :salmon).standing == :spare(10)
    recount(ann, :salmon, 30)
    expect count_of(ann, :salmon) == 30 and forecast_of(ann, :salmon).standing == :spare(12)
  })
}

test "only someone in a household has a freezer" {
  play(() => {
    expect put_away(joined("ann"), :salmon, 30, 2) fails e and e.code == "no_household"
    expect anonymous().send(Server.stocks.outlook()) fails e and e.kind is :signed_out
  })
}

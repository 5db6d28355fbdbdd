import server/scenarios { TestClient, move_clock }
import ../share/foods { Food }
import ../share/planning { Choices, in_words }
import ../share/terms { Terms }
import ./answers
import ./freezer { lot }
import ./households { change_details, household }
import ./main { play }
import ./offers { id_of, offer_to }
import ./stocks { entry_of, recount }

with scenarios

// Each food is eaten at 1 a week, with its harvest 140 days off, so 20 packages are needed.
fn fill(client: TestClient, counts: List<(Food, Size)>, today: Int = 0) {
  for (food, packages) in counts {
    client.send(Server.stocks.add(food, entry_of(packages, 1, today + 140)))
  }
}

type Village = (TestClient, TestClient, TestClient, TestClient)

// They start their households in this order.
fn four_households() -> Village {
  (household("Ann"), household("Bo"), household("Cy"), household("Di"))
}

fn fill_all(village: Village, today: Int = 0) {
  (ann, bo, cy, di) = village
  fill(ann, [(:salmon, 50), (:moose, 3), (:blueberries, 7)], today: today)
  fill(bo, [(:salmon, 0), (:moose, 32), (:blueberries, 30)], today: today)
  fill(cy, [(:salmon, 4), (:moose, 23)], today: today)
  fill(di, [(:blueberries, 48)], today: today)
}

pub fn bethel() -> Village {
  village = four_households()
  fill_all(village)
  village
}

const first_plan: List<Text> = [
  "Bo: 12 salmon for 12 moose",
  "Bo: 8 salmon for 8 blueberries",
  "Cy: 3 salmon for 3 moose",
  "Di: ask 5 blueberries",
]

const plan_without_bo: List<Text> = ["Cy: 3 salmon for 3 moose", "Di: ask 13 blueberries"]

fn plan_of(client: TestClient, choices: Choices = Choices {}) -> List<Text> {
  start = client.send(Server.plans.basis())
  planning.plan(start, choices).trades.map(trade => {
    neighbor = start.neighbors.first_where(it => it.id == trade.neighbor_id) else never
    "{neighbor.name.replace("'s house", "")}: {in_words(trade.terms)}"
  })
}

// For a shortage, that's what offers bring, what the plan brings, what's missing and the weeks.
fn figures_of(client: TestClient, choices: Choices = Choices {}) -> List<Text> {
  start = client.send(Server.plans.basis())
  trades = planning.plan(start, choices).trades
  needs: List<Text> = start.needs(trades).map(it => {
    "{it.food.name} +{it.from_offers} +{it.from_plan} -{it.missing}, {it.weeks_now} to {it.weeks_after}"
  })

  needs + start.spares_left(trades).map(((food, left)) => "{left} {food.name} left")
}

fn choosing(asker: TestClient, name: Str, is_in: Bool) -> Choices {
  var choices = Choices {}
  choices.is_in[id_of(asker, name)] = is_in
  choices
}

test "a plan swaps, then asks, and gives away what's left only if we say so" {
  play(() => {
    ann = bethel().0
    needs: List<Text> = ["moose +0 +15 -2, 3 to 18", "blueberries +0 +13 -0, 7 to 20"]
    expect plan_of(ann) == first_plan and figures_of(ann) == needs + ["7 salmon left"]

    generous = Choices { gives_away: true }
    expect plan_of(ann, choices: generous) == first_plan + ["Cy: give 7 salmon"]
    expect figures_of(ann, choices: generous) == needs + ["0 salmon left"]
  })
}

test "a plan is worked out again without a neighbor who is left out" {
  play(() => {
    ann = bethel().0
    choices = choosing(ann, "Bo", is_in: false)
    expect plan_of(ann, choices: choices) == plan_without_bo
    expect figures_of(ann, choices: choices)
      == ["moose +0 +3 -14, 3 to 6", "blueberries +0 +13 -0, 7 to 20", "27 salmon left"]
  })
}

test "a neighbor who declined starts left out, until 336 hours after the offer was sent" {
  play(() => {
    (ann, bo, cy, di) = four_households()
    fill(ann, [(:cod, 21)])
    id = offer_to(ann, "Bo", Terms { gives: lot(1, :cod) })
    move_clock(300h)
    bo.send(Server.answers.decline(id))
    move_clock(35h)
    fill_all((ann, bo, cy, di), today: 14)
    expect plan_of(ann) == plan_without_bo
    expect plan_of(ann, choices: choosing(ann, "Bo", is_in: true)) == first_plan
    move_clock(1h)
    expect plan_of(ann) == first_plan
  })
}

test "nobody is left out for an offer that we declined, or that was withdrawn or has expired" {
  play(() => {
    (ann, bo, cy, di) = four_households()
    fill(di, [(:cod, 21)])
    _ = offer_to(di, "Ann", Terms { gives: lot(1, :cod) })
    move_clock(336h)
    fill_all((ann, bo, cy, di), today: 14)
    ann.send(Server.answers.decline(offer_to(bo, "Ann", Terms { gives: lot(1, :moose) })))
    ann.send(Server.answers.withdraw(offer_to(ann, "Cy", Terms { gets: lot(1, :moose) })))
    expect plan_of(ann) == first_plan
  })
}

test "an offer counts only while it can go ahead, and its neighbor is left out either way" {
  play(() => {
    (ann, _, _, di) = bethel()
    _ = offer_to(di, "Ann", Terms { gives: lot(9, :blueberries) })
    expect plan_of(ann) == [first_plan[0], "Bo: 4 salmon for 4 blueberries", first_plan[2]]
    expect figures_of(ann)[1] == "blueberries +9 +4 -0, 7 to 20"

    recount(di, :blueberries, 28)
    choices = if each(false, true) { choosing(ann, "Di", is_in: true) } else { Choices {} }
    expect plan_of(ann, choices: choices) == first_plan[..3] + ["Bo: ask 2 blueberries"]
    expect figures_of(ann, choices: choices)[1] == "blueberries +0 +10 -3, 7 to 17"
  })
}

test "an offer from a household that has moved away isn't counted" {
  play(() => {
    (ann, _, _, di) = bethel()
    _ = offer_to(di, "Ann", Terms { gives: lot(9, :blueberries) })
    change_details(di, community: "Nome")
    expect figures_of(ann)[1] == "blueberries +0 +10 -3, 7 to 17"
  })
}

test "offers for more than we can spare, or are short of, leave zero" {
  play(() => {
    (ann, _, cy, di) = bethel()
    for asker in [cy, di] { _ = offer_to(asker, "Ann", Terms { gets: lot(25, :salmon) }) }
    expect plan_of(ann) == ["Bo: ask 12 moose", "Bo: ask 10 blueberries"]
    expect figures_of(ann)[2] == "0 salmon left"

    _ = offer_to(di, "Ann", Terms { gives: lot(28, :blueberries) })
    expect plan_of(ann) == ["Bo: ask 12 moose"]
    expect figures_of(ann)[1] == "blueberries +28 +0 -0, 7 to 35"
  })
}

test "an offer between two neighbors changes nothing in our plan" {
  play(() => {
    (ann, _, cy, _) = bethel()
    before = ann.send(Server.plans.basis())
    _ = offer_to(cy, "Di", Terms { gets: lot(28, :blueberries) })
    expect plan_of(ann) == first_plan and ann.send(Server.plans.basis()) == before
  })
}

pub fn only_blueberries() -> TestClient {
  (ann, bo, cy, di) = four_households()
  for (client, count) in [(copy ann, 14), (bo, 30), (cy, 40), (di, 40)] {
    fill(client, [(:blueberries, count)])
  }

  ann
}

test "of those who have the most to spare, we ask the household that was started first" {
  play(() => {
    expect plan_of(only_blueberries()) == ["Cy: ask 6 blueberries"]
  })
}

test "the weeks are the full ones that a food fills, at the rate that it's eaten" {
  play(() => {
    ann = household("Ann")
    fill(household("Bo"), [(:moose, 24)])
    ann.send(Server.stocks.add(:moose, entry_of(9, 2.5, 140)))
    ann.send(Server.stocks.add(:cod, entry_of(20, 1, 140)))
    move_clock(24h * 7)
    expect figures_of(ann) == ["moose +0 +4 -37, 2 to 4"]
  })
}

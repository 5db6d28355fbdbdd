// For tests that build a State in memory, since no scene could save those rows or make that change.
import server/backend { Tx, User, fake_user }
import server/saved_state
import ../../share/foods { Food }
import ../../share/helpers { counted, day }
import ../../share/profile { Profile }
import ../freezer { Freezer }
import ../state { Household, Resident, State }

// When each change is made, which is noon on day 0 in Alaska.
pub fn midday() -> Moment { day(0).start_of_day() + 21h }

// Adds a household of one. If the person's id is "ann", the household's is "anns".
pub fn add_household(edit db: State, who: Str, name: Str, community: Str = "Bethel") {
  db.households.insert("{who}s", Household { profile: Profile { name, community } })
  db.residents.insert(who, Resident { household_id: "{who}s" })
}

// The harvests are ten weeks off, and the household eats one of each food a week.
pub fn holding(counts: List<(Food, Size)>) -> Freezer {
  Freezer { stocks: Map.of(counts, ((food, packages)) => (food, counted(packages, 1, 70))) }
}

// Makes a change for someone, which has to pass the rules.
pub fn change_as<T: Owned, E>(
  edit db: State,
  who: Str,
  change: fn(User, edit State, edit Tx) -> T fails E,
) -> T {
  before = copy db
  var tx = saved_state.fake_tx(who, midday())
  reply = change(fake_user(who), edit db, edit tx)
  saved_state.run_rules(before, db, edit tx)
  expect tx.broken_rule is none
  reply
}

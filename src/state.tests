// These tests break each rule in `State.rules` on purpose. The mutations never do, so nothing else
// would notice if a rule were weakened or removed.
import ../share/terms { Terms }
import ./freezer { lot }

// Ann, Bo and Cy each have a household, whose id is "anns", "bos" or "cys".
fn village() -> State {
  var db = State {}
  for name in ["ann", "bo", "cy"] {
    db.households.insert("{name}s", named("A house"))
    db.residents.insert(name, Resident { household_id: "{name}s" })
  }

  db
}

fn named(name: Str) -> Household { Household { profile: Profile { name, community: "Bethel" } } }

fn is_allowed(user_id: Str, role: Int = 0, make_edit: fn(edit State)) -> Bool {
  before = village()
  var after = copy before, tx = saved_state.fake_tx(user_id, Moment.epoch(), role)
  make_edit(edit after)
  saved_state.run_rules(before, after, edit tx)
  tx.broken_rule is none
}

test "only staff can set someone else's name" {
  expect is_allowed("ann", db => db.names.put("ann", "Ann"))
  expect not is_allowed("bo", db => db.names.put("ann", "Ann"))
  expect is_allowed("bo", Role.staff.rank(), db => db.names.put("ann", "Ann"))
}

test "only its own people change a household" {
  renamed = named("Fish camp")
  expect is_allowed("ann", db => db.households.put("anns", renamed))
  expect not is_allowed("bo", each(0, Role.admin.rank()), db => db.households.put("anns", renamed))
}

test "only its own people change a freezer" {
  expect is_allowed("ann", db => db.put_freezer("anns", Freezer {}))
  expect not is_allowed("bo", each(0, Role.admin.rank()), db => db.put_freezer("anns", Freezer {}))
}

// Ann offers Bo 5 salmon for 3 blueberries.
fn anns_offer(status: offer.Status) -> Offer {
  deal = Terms { gives: lot(5, :salmon), gets: lot(3, :blueberries) }
  Offer {
    proposer_id: "anns",
    recipient_id: "bos",
    terms: deal,
    note: "",
    made_at: Moment.epoch(),
    status,
  }
}

test "an offer starts open, in its proposer's name" {
  expect is_allowed("ann", db => db.offers.put("new", anns_offer(:open)))
  expect not is_allowed("bo", db => db.offers.put("new", anns_offer(:open)))
  expect not is_allowed("ann", db => db.offers.put("new", anns_offer(:declined)))
}

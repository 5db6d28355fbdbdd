// These tests break each rule in `State.rules` on purpose. The mutations never do, so nothing else
// would notice if a rule were weakened or removed.
import ../share/foods { Food }
import ../share/helpers { counted, day, lot }
import ../share/stock { Stock }
import ../share/terms { Terms }
import ./helpers/homes { Departure }
import ./helpers/rows { add_household, holding, midday }

// Ann, Bo and Cy each have a household, whose id is "anns", "bos" or "cys". Ann and Bo each need
// 10 packages, so they can just spare what's in Ann's open offer.
fn village(anns_salmon: Size = 15) -> State {
  var db = State {}
  for name in ["ann", "bo", "cy"] { add_household(edit db, name, "{name}'s house") }
  db.put_freezer("anns", holding([(:salmon, anns_salmon)]))
  db.put_freezer("bos", holding([(:blueberries, 13)]))
  for address in ["", "ed@example.com"] {
    db.invitations.insert(("anns", address), Invitation { inviter_id: "ann", inviter_email: "" })
  }

  db.offers.insert("open", anns_offer(:open))
  db.offers.insert("declined", anns_offer(:declined))
  db
}

fn named(name: Str, community: Str = "Bethel") -> Household {
  Household { profile: Profile { name, community } }
}

fn is_allowed(user_id: Str, role: Int = 0, make_edit: fn(edit State)) -> Bool {
  is_allowed_in(village(), user_id, role, make_edit)
}

fn is_allowed_in(before: State, user_id: Str, role: Int, make_edit: fn(edit State)) -> Bool {
  var after = copy before, tx = saved_state.fake_tx(user_id, midday(), role)
  make_edit(edit after)
  saved_state.run_rules(before, after, edit tx)
  tx.broken_rule is none
}

test "only staff can set someone else's name" {
  expect is_allowed("ann", db => db.names.put("ann", "Ann"))
  expect not is_allowed("bo", db => db.names.put("ann", "Ann"))
  expect is_allowed("bo", Role.staff.rank(), db => db.names.put("ann", "Ann"))
}

test "only staff disable or enable someone" {
  expect is_allowed("bo", Role.staff.rank(), db => db.disabled_at.put("ann", Moment.epoch()))
  expect not is_allowed("bo", db => db.disabled_at.put("ann", Moment.epoch()))
}

test "only its own people change a household" {
  renamed = named("Fish camp")
  expect is_allowed("ann", db => db.households.put("anns", renamed))
  expect not is_allowed("bo", each(0, Role.admin.rank()), db => db.households.put("anns", renamed))
}

test "no household takes a name that another in its place has" {
  for (household, is_free) in [
    (named("BOS HOUSE", "bethel"), false),
    (named("Bo's house", "Nome"), true),
    (named("Bo's house 2"), true),
  ] {
    expect is_allowed("ann", db => db.households.put("anns", household)) == is_free
    expect is_free == is_allowed("di", db => {
      db.households.insert("dis", household)
      db.household_starts.put("di", [midday()])
    })
  }

  for departure in Departure.all {
    before = village_after("bo", departure)
    expect is_allowed_in(before, "ann", 0, db => db.households.put("anns", named("Bo's house")))
      == (departure != :is_disabled)
  }
}

test "a household keeps a name that it shares, unless it has closed" {
  is_closed = each(false, true)
  var before = village()
  before.households.put("anns", named("Bo's house"))
  expect is_allowed_in(before, "ann", 0, db => db.households.put("anns", named("BOS HOUSE")))
  if is_closed { before.residents.remove("ann") }
  expect is_allowed_in(before, "di", 0, db => join_anns(edit db, "")) == not is_closed
}

test "a household's new name or place has a letter or a digit" {
  for household in [named("🐟"), named("Fish camp", "...")] {
    expect not is_allowed("ann", db => db.households.put("anns", household))
    expect not is_allowed("di", db => {
      db.households.insert("dis", household)
      db.household_starts.put("di", [midday()])
    })
  }

  var before = village()
  before.households.put("anns", named("🐟", "..."))
  for (household, is_fine) in [
    (named("🐟", "Nome"), true),
    (named("Fish camp", "..."), true),
    (named("🏠", "..."), false),
    (named("🐟", "-"), false),
  ] {
    expect is_allowed_in(before, "ann", 0, db => db.households.put("anns", household)) == is_fine
  }
}

test "a person starts only a few households in a day" {
  oldest = midday() - each(24h, 24h - 1ms)
  var before = village()
  before.household_starts.put("di", [oldest, midday() - 1h, midday() - 1h])
  expect (oldest == midday() - 24h) == is_allowed_in(before, "di", 0, db => {
    db.households.insert("dis", named("A house"))
    db.household_starts.put("di", db.recent_starts("di", midday()) + [midday()])
  })

  expect not is_allowed("di", db => db.households.insert("dis", named("A house")))
  expect not is_allowed_in(before, each("di", "ann"), 0, db => db.household_starts.remove("di"))
}

test "only its own people invite someone to a household" {
  invitation = Invitation { inviter_id: "ann", inviter_email: "ann@example.com" }
  expect is_allowed("ann", db => db.invitations.put(("anns", "di@example.com"), invitation))
  expect not is_allowed("bo", db => db.invitations.put(("anns", "di@example.com"), invitation))

  from_bo = Invitation { ..invitation, inviter_id: "bo" }
  expect not is_allowed(
    each("ann", "bo"),
    db => db.invitations.put(("anns", "di@example.com"), from_bo),
  )
}

// A fake Tx has no accounts, so every caller's address is "", which only Ann has invited.
test "people join by invitation, and only a housemate removes them" {
  expect is_allowed("di", db => db.residents.put("di", Resident { household_id: "anns" }))
  expect not is_allowed("di", db => db.residents.put("di", Resident { household_id: "bos" }))
  expect not is_allowed("ann", db => db.residents.put("bo", Resident { household_id: "anns" }))
  expect is_allowed("bo", db => db.residents.remove("bo"))
  expect not is_allowed("ann", db => db.residents.remove("bo"))
}

test "someone who leaves a household has no way back but a new invitation" {
  (address, inviter_id) = (each("", "ed@example.com"), each("bo", "di"))
  var before = village()
  before.residents.put("di", Resident { household_id: "bos" })
  before.invitations.put(("bos", address), Invitation { inviter_id, inviter_email: "" })
  expect is_allowed_in(before, "bo", 0, db => db.residents.remove("di"))
    == (address != "" and inviter_id != "di")
}

fn join_anns(edit db: State, used_address: Str) {
  db.residents.put("di", Resident { household_id: "anns" })
  db.invitations.remove(("anns", used_address))
}

test "an invitation is removed only by its household, or by its guest's joining" {
  expect is_allowed("ann", db => db.invitations.remove(("anns", "")))
  expect is_allowed("di", db => join_anns(edit db, ""))
  expect not is_allowed("di", db => join_anns(edit db, "ed@example.com"))
  expect not is_allowed(
    each("bo", "di"),
    each(0, Role.admin.rank()),
    db => db.invitations.remove(("anns", "")),
  )
}

test "nobody changes another's freezer, except by accepting its offer" {
  expect is_allowed("ann", db => db.put_freezer("anns", Freezer {}))
  expect not is_allowed("bo", each(0, Role.admin.rank()), db => db.put_freezer("anns", Freezer {}))
  expect not is_allowed("bo", db => {
    force_acceptance(edit db, "open")
    db.put_freezer("cys", Freezer {})
  })
}

test "a count is dated the day that it's saved" {
  (food, dated) = (each(Food.salmon, Food.moose), each(-1, 0, 1))
  var recounted = village().open_freezer("anns")
  recounted.stocks[food] = Stock { ..counted(9, 1, 70), as_of: day(dated) }
  expect is_allowed("ann", db => db.put_freezer("anns", recounted)) == (dated == 0)
}

// Ann offers Bo 5 salmon for 3 blueberries.
fn anns_offer(status: offer.Status) -> Offer {
  deal = Terms { gives: lot(5, :salmon), gets: lot(3, :blueberries) }
  Offer {
    proposer_id: "anns",
    recipient_id: "bos",
    terms: deal,
    note: "",
    made_at: midday(),
    status,
  }
}

test "an offer starts open, in its proposer's name" {
  expect is_allowed("ann", db => db.offers.put("new", anns_offer(:open)))
  expect not is_allowed("bo", db => db.offers.put("new", anns_offer(:open)))
  expect not is_allowed("ann", db => db.offers.put("new", anns_offer(:declined)))
}

fn force_acceptance(edit db: State, id: Str) {
  db.trade(anns_offer(:open), day(0))
  db.offers.put(id, anns_offer(:accepted))
  list_for_both(edit db, id)
}

fn list_for_both(edit db: State, id: Str) {
  for household_id in ["anns", "bos"] { db.handovers.put((household_id, id), Handover {}) }
}

test "an offer is answered once, unchanged, by the right household" {
  expect is_allowed("bo", db => force_acceptance(edit db, "open"))
  expect is_allowed("ann", db => db.offers.put("open", anns_offer(:withdrawn)))
  expect not is_allowed(each("ann", "cy"), db => force_acceptance(edit db, "open"))
  expect not is_allowed("ann", db => db.offers.put("open", anns_offer(:declined)))
  expect not is_allowed("bo", db => db.offers.put("open", anns_offer(:withdrawn)))
  expect not is_allowed("bo", db => force_acceptance(edit db, "declined"))
  expect not is_allowed("bo", db => db.offers.remove("open"))

  as_a_gift = Offer { ..anns_offer(:open), terms: Terms { gives: lot(5, :salmon) } }
  expect not is_allowed("bo", db => db.offers.put("open", as_a_gift))
}

test "an offer is dated when it's made, and answered before it expires" {
  misdated = Offer { ..anns_offer(:open), made_at: midday() + each(1ms, -1ms) }
  expect not is_allowed("ann", db => db.offers.put("new", misdated))

  for (age, is_in_time) in [(24h * 14 - 1ms, true), (24h * 14, false)] {
    waiting = Offer { ..anns_offer(:open), made_at: midday() - age }
    var before = village()
    before.offers.put("open", waiting)
    expect is_in_time == is_allowed_in(before, "bo", 0, db => {
      db.trade(waiting, day(0))
      db.offers.put("open", Offer { ..waiting, status: :accepted })
      list_for_both(edit db, "open")
    })
  }
}

fn village_after(name: Str, departure: Departure) -> State {
  var db = village()
  match departure {
    :moves_away => db.households.put("{name}s", named("A house", community: "Nome"))
    :leaves => _ = db.residents.remove(name)
    :is_disabled => db.disabled_at.put(name, midday())
  }

  db
}

test "an offer is made and accepted only between neighbors" {
  for departure in Departure.all {
    (without_ann, without_bo) = (village_after("ann", departure), village_after("bo", departure))
    expect not is_allowed_in(without_bo, "ann", 0, db => db.offers.put("new", anns_offer(:open)))
    expect not is_allowed_in(without_ann, "bo", 0, db => force_acceptance(edit db, "open"))
    expect is_allowed_in(without_ann, "bo", 0, db => db.offers.put("open", anns_offer(:declined)))
  }

  bo_in_nome = village_after("bo", :moves_away)
  expect not is_allowed_in(bo_in_nome, "bo", 0, db => force_acceptance(edit db, "open"))
}

test "accepting moves only spares, and changes both freezers" {
  skipped = each("anns", "bos")
  expect not is_allowed("bo", db => {
    untouched = db.open_freezer(skipped)
    force_acceptance(edit db, "open")
    db.put_freezer(skipped, untouched)
  })

  expect not is_allowed_in(village(anns_salmon: 14), "bo", 0, db => {
    db.put_freezer("anns", holding([(:salmon, 15)]))
    force_acceptance(edit db, "open")
    var one_short = db.open_freezer("anns")
    one_short.stocks[:salmon] = one_short.stock(:salmon, day(0)).plus(-1, day(0))
    db.put_freezer("anns", one_short)
  })
}

test "accepting puts a trade on both households' lists to hand over" {
  skipped = each("anns", "bos")
  expect not is_allowed("bo", db => {
    force_acceptance(edit db, "open")
    db.handovers.remove((skipped, "open"))
  })
}

test "a household has only its own accepted trades to hand over" {
  var before = village()
  before.offers.put("traded", anns_offer(:accepted))
  (name, id) = (each("ann", "bo", "cy"), each("traded", "open", "declined", "unknown"))
  expect is_allowed_in(before, name, 0, db => db.handovers.put(("{name}s", id), Handover {}))
    == (name != "cy" and id == "traded")
}

test "only its own people take a trade off a household's list, or put it back" {
  var before = village()
  before.offers.put("traded", anns_offer(:accepted))
  (name, role) = (each("ann", "bo", "cy", ""), each(0, Role.admin.rank()))
  expect is_allowed_in(before, name, role, db => db.handovers.put(("anns", "traded"), Handover {}))
    == (name == "ann")

  list_for_both(edit before, "traded")
  expect is_allowed_in(before, name, role, db => db.handovers.remove(("anns", "traded")))
    == (name == "ann")
}

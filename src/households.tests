import tasks
import server/backend { fake_user }
import server/scenarios { TestClient, anonymous, move_clock }
import ../share/helpers { lot }
import ../share/terms { Terms }
import ./answers
import ./helpers/accounts { joined, set_disabled, signed_in }
import ./helpers/fixtures { ann_and_bo }
import ./helpers/homes {
  change_details, household, housemate_of, move_in, move_out, name_is_taken, needs_a_letter,
  neighbor_names, start_household,
}
import ./helpers/rows { add_household, change_as, holding, midday }
import ./main { play }
import ./neighbors
import ./offers

test "nobody starts a second household, or one without an account" with scenarios {
  play(() => {
    starting = Server.households.start(Profile { name: "Fish camp", community: "Bethel" })
    expect household("Ann").send(starting) fails e
      and e.message == "You already belong to a household."
    expect anonymous().send(starting) fails e and e.kind is :signed_out
  })
}

test "someone who has started three households in a day waits, or joins another" with scenarios {
  play(() => {
    ann = joined("Ann")
    for _ in 0..3 {
      start_household(ann, "Ann", "Bethel")
      move_out(ann, "Ann")
      move_clock(1h)
    }

    move_in(household("Bo"), ann, "Ann")
    move_out(ann, "Ann")
    move_clock(20h)
    expect start_household(ann, "Ann", "Bethel") fails e
      and e.message == "You've started 3 households in a day. Try again tomorrow."
    move_clock(1h)
    start_household(ann, "Ann", "Bethel")
  })
}

// ## One household to a name

fn start_as(client: TestClient, name: Str, community: Str = "Bethel") {
  client.send(Server.households.start(Profile { name, community }))
}

test "nobody starts a household with a neighbor's name, and trying isn't a start" with scenarios {
  play(() => {
    ((ann, _), mal) = (ann_and_bo(), joined("Mal"))
    expect start_as(mal, "BOS HOUSE", "bethel") fails e and e.message == name_is_taken
    expect start_as(mal, "Bo’s house") fails e and e.message == name_is_taken
    expect start_as(mal, "Bó's house") fails e and e.message == name_is_taken
    start_as(mal, "Bo's house 2")
    expect neighbor_names(ann) == ["Bo's house", "Bo's house 2"]
  })
}

test "nobody takes a neighbor's name by moving or renaming" with scenarios {
  play(() => {
    ((ann, bo), cy) = (ann_and_bo(), joined("Cy"))
    start_as(cy, "Bo's house", "Nome")
    expect change_details(cy, community: "Bethel", contact: "555-0142") fails e
      and e.message == name_is_taken
    expect cy.send(Server.households.mine()) == Profile { name: "Bo's house", community: "Nome" }
    change_details(cy, name: "Bo's house upriver", community: "Bethel")

    expect change_details(ann, name: "Bo's house") fails e and e.message == name_is_taken
    change_details(ann, name: "ANN'S HOUSE")
    expect neighbor_names(bo) == ["ANN'S HOUSE", "Bo's house upriver"]
  })
}

test "a name is kept while its people are disabled, and freed when the last leaves" with scenarios {
  play(() => {
    (_, mal) = (household("Bo"), joined("Mal"))
    set_disabled("Bo", true)
    expect start_as(mal, "Bo's house") fails e and e.message == name_is_taken

    set_disabled("Bo", false)
    bo = signed_in("Bo")
    move_out(housemate_of(bo, "Cy"), "Cy")
    expect start_as(mal, "Bo's house") fails e and e.message == name_is_taken
    move_out(bo, "Bo")
    start_as(mal, "Bo's house")
  })
}

test "a name is freed when its household is renamed or moves" with scenarios {
  play(() => {
    (bo, mal) = (household("Bo"), joined("Mal"))
    (name, community) = each(("Fish camp", "Bethel"), ("Bo's house", "Nome"))
    change_details(bo, name: name, community: community)
    start_as(mal, "Bo's house")
    expect change_details(bo, name: "Bo's house", community: "Bethel") fails e
      and e.message == name_is_taken
  })
}

test "two people go for the same name at once, and just one gets it" with scenarios {
  set_time_limit(2m)
  is_moving = each(false, true)
  play(() => {
    (ann, cy, di) = (household("Ann"), joined("Cy"), joined("Di"))
    wanted = Profile { name: "Fish camp", community: "Bethel" }
    in_nome = Profile { ..wanted, community: "Nome" }
    if is_moving { di.send(Server.households.start(in_nome)) }
    dis_call = if is_moving {
      di.new_call(Server.households.update(Edit.of(in_nome, wanted)))
    } else {
      di.new_call(Server.households.start(wanted))
    }

    racing = [cy.new_call(Server.households.start(wanted)), dis_call]
    simulate(only: [], () => {
      replies = tasks.map(racing, call => call.send())
      expect replies.count(reply => reply.status() == 200) == 1
      expect replies.count(reply => reply.contains(name_is_taken)) == 1
    })

    expect neighbor_names(ann) == ["Fish camp"]
  })
}

// ## A letter or a digit

test "a town or a name with no letter or digit is refused, and trying isn't a start"
    with scenarios {
  play(() => {
    di = joined("Di")
    for (name, community, field) in [
      ("Di's house", "...", "community"),
      ("Di's house", "-", "community"),
      ("Di's house", "🐟", "community"),
      ("🐟", "Bethel", "name"),
      ("\u{200b}", "Bethel", "name"),
      ("\u{3164}", "Bethel", "name"),
    ] {
      expect start_as(di, name, community) fails e
        and e.message == needs_a_letter
        and e.field == field
    }

    start_as(di, "🐟 Camp", "Mile 7")
    expect change_details(di, community: "...") fails e and e.message == needs_a_letter
    expect change_details(di, name: "🐟") fails e and e.message == needs_a_letter
    expect di.send(Server.households.mine()) == Profile { name: "🐟 Camp", community: "Mile 7" }
  })
}

// No scene can save such a row, so this calls the exports themselves.
test "a household that was saved with no letter or digit can keep its name and its place" {
  var db = State {}
  add_household(edit db, "di", "🐟", community: "...")

  save_as(edit db, "di", "🐟", community: "...", contact: "555-0142")
  expect save_as(edit db, "di", "🏠", community: "...") fails calls.CallError(e)
    and e.message == needs_a_letter
  save_as(edit db, "di", "🐟", community: "Nome")
  expect mine(fake_user("di"), db) == Profile { name: "🐟", community: "Nome" }
  expect save_as(edit db, "di", "🐟", community: "...") fails calls.CallError(e)
    and e.message == needs_a_letter
}

// ## Households that shared a name before names were checked

// No scene can save such rows, so these tests call the exports themselves.
fn two_johnsons() -> State {
  var db = State {}
  for (who, name) in [("ann", "Ann's house"), ("cy", "The Johnsons"), ("di", "The Johnsons")] {
    add_household(edit db, who, name)
  }

  db.put_freezer("anns", holding([(:salmon, 30)]))
  db
}

fn save_as(edit db: State, who: Str, name: Str, community: Str = "Bethel", contact: Str = "") {
  change = Edit.of(db.profile_of("{who}s"), Profile { name, community, contact })
  _ = change_as(edit db, who, (user, draft, _) => update(user, edit draft, change))
}

test "two households with one name are both listed, and can change their numbers and trade" {
  var db = two_johnsons()
  expect neighbors.list(fake_user("ann"), db, midday()).map(it => it.name)
    == ["The Johnsons", "The Johnsons"]

  (who, gift) = (each("cy", "di"), Terms { gives: lot(2, :salmon) })
  save_as(edit db, who, "The Johnsons", contact: "555-0142")
  id = change_as(edit db, "ann", (user, draft, tx) => {
    offers.propose(user, edit draft, edit tx, "{who}s", gift, "")
  })

  change_as(edit db, who, (user, draft, tx) => answers.accept(user, edit draft, edit tx, id))
  expect offers.one(fake_user("ann"), db, midday(), id).partner_contact == "555-0142"
}

test "a shared name can be respelled, but not taken back once it's given up" {
  var db = two_johnsons()
  save_as(edit db, "cy", "THE JOHNSONS!")
  save_as(edit db, "di", "The Johnsons on Third")
  expect save_as(edit db, "di", "The Johnsons") fails calls.CallError(e)
    and e.message == name_is_taken
}

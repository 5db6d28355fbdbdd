// Each of these plays a scene twice, changing only a secret, and fails if any route then sends an
// outsider something different.
import calls { Edit }
import server/scenarios { Reply, TestClient, anonymous, checkpoint, move_clock }
import server/two_worlds
import ../share/foods { Food }
import ../share/forecasting { Entry }
import ../share/helpers { lot }
import ../share/profile { Profile }
import ./helpers/accounts { joined, signed_in }
import ./helpers/fixtures { accepted_swap, ann_and_bo, cys_household }
import ./helpers/freezers { entry_of, put_away, recount }
import ./helpers/homes { change_details, household, household_id_of, send_invitation }
import ./helpers/mailboxes { mailed_code }
import ./helpers/sent_plans { send_and_withdraw, try_plans }
import ./helpers/trades { hand_over, offer_to, put_back, salmon_for_berries, trade }
import ./households
import ./housemates
import ./main { play }
import ./reset

with scenarios

// two_worlds can't make up an invitation, a mailed code, a trade or a plan. So here each outsider
// tries to set a password, to join Ann's household, to join the host's, which has invited Di, to
// hand over a trade and to send a plan.
fn try_to_get_in(outsiders: [TestClient], host: TestClient, host_id: Str) {
  send_invitation(host, "Di")
  (_, since) = (joined("mal"), checkpoint())
  anonymous().send(Server.reset.send_link("mal@example.com"))
  (code, anns_id) = (mailed_code("mal", since), household_id_of(host, "Ann"))
  for outsider in outsiders {
    _ = outsider.post_call(Server.reset.set_password(code, "another-password"))
    expect outsider.send(Server.housemates.join(anns_id)) fails _
    _ = outsider.post_call(Server.housemates.join(host_id))
  }

  put_away(host, :rhubarb, 0, 1)
  flo = household("Flo")
  put_away(flo, :rhubarb, 13, 1)
  gift = trade(host, flo, Terms { gets: lot(1, :rhubarb) })
  for outsider in outsiders { _ = outsider.post_call(Server.handovers.mark(gift, true)) }
  try_plans(outsiders)
}

fn restock(
  ann: TestClient,
  salmon: Entry,
  blueberries: Entry,
  added: List<(Food, Entry)>,
) -> Reply {
  for (food, entry) in added {
    expect ann.post_call(Server.stocks.add(food, entry)).status() == 200
  }

  expect ann.post_call(Server.stocks.update(:blueberries, Edit.of(entry_of(4, 1), blueberries)))
      .status()
    == 200
  ann.post_call(Server.stocks.update(:salmon, Edit.of(entry_of(30, 2), salmon)))
}

// Two days on, both of Ann's freezers have 10 salmon to spare and are 6 blueberries short. The
// harvest date has come for her moose and crab, and she has just enough of any cod or deer.
test "nobody else can tell what's in a freezer, beyond its spares and shortages" {
  set_time_limit(5m)
  two_worlds.run(play, worlds => {
    (ann, bo) = ann_and_bo()
    outsiders = [bo, joined("Di"), signed_in("admin"), anonymous()]
    unseen = [Food.moose, :crab, :cod, :deer]
    for food in unseen { put_away(bo, food, 30, 1) }
    _ = worlds.secretly_either(
      owner: ann,
      outsiders: outsiders,
      () => restock(ann, salmon: entry_of(13, 1, 21), blueberries: entry_of(0, 2, 21), added: [
        (:moose, entry_of(0, 3, 1)),
        (:deer, entry_of(2, 1, 14)),
      ]),
      () => restock(ann, salmon: entry_of(90, 4, 140), blueberries: entry_of(54, 3, 140), added: [
        (:moose, entry_of(500, 1, 2)),
        (:crab, entry_of(40, 1, 1)),
        (:cod, entry_of(10, 1)),
        (:deer, entry_of(40, 4)),
      ]),
    )
    move_clock(48h)

    // Nor does a plan tell him anything, or trading with her, whether or not it works.
    send_and_withdraw(bo)
    for food in unseen {
      expect offer_to(bo, "Ann", Terms { gets: lot(1, food) }) fails _
      _ = offer_to(bo, "Ann", Terms { gives: lot(1, food) })
    }

    expect offer_to(bo, "Ann", Terms { gets: lot(1, :blueberries) }) fails _
    expect offer_to(bo, "Ann", Terms { gets: lot(14, :salmon) }) fails _
    _ = trade(ann, bo, salmon_for_berries(8, 6))
    _ = offer_to(bo, "Ann", Terms { gets: lot(2, :salmon) })
    try_to_get_in(outsiders, bo, household_id_of(ann, "Bo"))
  })
}

test "nobody else can tell an offer's terms or note, or who made it" {
  set_time_limit(5m)
  two_worlds.run(play, worlds => {
    ((ann, bo), cy) = (ann_and_bo(), household("Cy"))
    (anns_id, bos_id) = (household_id_of(cy, "Ann"), household_id_of(cy, "Bo"))
    outsiders = [cy, joined("Di"), signed_in("admin"), anonymous()]
    put_away(cy, :salmon, 2, 1)
    put_away(cy, :blueberries, 37, 3)
    _ = worlds.secretly_either(
      owner: bo,
      outsiders: outsiders,
      () => ann.post_call(
        Server.offers.propose(bos_id, salmon_for_berries(10, 7), "Caught in July")
      ),
      () => bo.post_call(
        Server.offers.propose(anns_id, Terms { gets: lot(1, :salmon) }, "We're low")
      ),
    )

    // Cy goes after the same spares.
    send_and_withdraw(cy)
    _ = offer_to(cy, "Ann", salmon_for_berries(10, 7).flipped())
    _ = offer_to(cy, "Ann", Terms { gets: lot(1, :salmon) })
    _ = offer_to(cy, "Bo", Terms { gets: lot(7, :blueberries) })
    try_to_get_in(outsiders, cy, household_id_of(ann, "Cy"))
  })
}

test "nobody can tell how to reach a household until an offer between them is accepted" {
  set_time_limit(5m)
  two_worlds.run(play, worlds => {
    ((ann, bo), cy) = (ann_and_bo(), household("Cy"))
    outsiders = [bo, joined("Di"), signed_in("admin"), anonymous()]
    was = ann.send(Server.households.mine())
    _ = worlds.secretly_either(
      owner: ann,
      outsiders: outsiders,
      () => ann.post_call(Server.households.update(Edit.of(was, Profile {
        ..was,
        contact: "555-0142",
      }))),
      () => ann.post_call(Server.households.update(Edit.of(was, Profile { ..was, contact: "" }))),
    )

    // Ann trades with Cy. With Bo, she has an offer at every other stage.
    swap = salmon_for_berries(2, 2)
    _ = trade(ann, cy, Terms { gives: lot(1, :salmon) })
    _ = offer_to(ann, "Bo", swap)
    move_clock(24h * 15)
    bo.send(Server.answers.decline(offer_to(ann, "Bo", swap)))
    ann.send(Server.answers.withdraw(offer_to(ann, "Bo", swap)))
    _ = offer_to(ann, "Bo", swap)
    _ = offer_to(bo, "Ann", Terms { gets: lot(1, :salmon) })

    // Accepting would rightly tell him, so she runs too low on salmon for that to work.
    recount(ann, :salmon, 17)
    expect bo.send(Server.offers.list()).map(it => it.stage)
      == [:theirs_to_answer, :yours_to_answer, :withdrawn, :declined, :expired]
    try_to_get_in(outsiders, bo, household_id_of(ann, "Bo"))
  })
}

// Bo's gift is 30 days old. Cy's is new, but then he moves away. Ed's is new too, and he stays, so
// he may know. So may Cy if he moves back, which two_worlds can hit upon if he makes more calls
// here.
test "nobody can tell how to reach a household from an old trade, or from another place" {
  set_time_limit(5m)
  two_worlds.run(play, worlds => {
    (first_ann, first_bo) = ann_and_bo()
    gift = Terms { gives: lot(1, :salmon) }
    _ = trade(first_ann, first_bo, gift)
    move_clock(720h)
    (ann, bo, cy, ed) = (signed_in("Ann"), signed_in("Bo"), household("Cy"), household("Ed"))
    _ = trade(ann, cy, gift)
    _ = trade(ann, ed, gift)
    change_details(cy, community: "Nome")

    outsiders = [bo, cy, joined("Di"), signed_in("admin"), anonymous()]
    was = ann.send(Server.households.mine())
    (first, second) = (Profile { ..was, contact: "555-0142" }, Profile { ..was, contact: "" })
    _ = worlds.secretly_either(
      owner: ann,
      outsiders: outsiders,
      () => ann.post_call(Server.households.update(Edit.of(was, first))),
      () => ann.post_call(Server.households.update(Edit.of(was, second))),
    )
    try_to_get_in(outsiders, bo, household_id_of(ann, "Bo"))
  })
}

test "nobody else can tell whether a household has handed a trade over" {
  set_time_limit(5m)
  two_worlds.run(play, worlds => {
    ((ann, bo, swap), cy) = (accepted_swap(), cys_household())
    outsiders = [bo, cy, joined("Di"), signed_in("admin"), anonymous()]
    _ = worlds.secretly_either(
      owner: ann,
      outsiders: outsiders,
      () => ann.post_call(Server.handovers.mark(swap, is_handed_over: true)),
      () => ann.post_call(Server.handovers.mark(swap, is_handed_over: false)),
    )

    // Nor does marking it himself tell Bo anything.
    hand_over(bo, swap)
    put_back(bo, swap)
    _ = offer_to(bo, "Ann", Terms { gets: lot(1, :salmon) })
    try_to_get_in(outsiders, bo, household_id_of(ann, "Bo"))
  })
}

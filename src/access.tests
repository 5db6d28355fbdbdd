import server/access_test { Customer }
import server/scenarios { anonymous }
import server/two_worlds
import ../share/foods { Food }
import ../share/helpers { lot }
import ../share/planning { Choices }
import ../share/terms { Terms }
import ./answers
import ./helpers/accounts { invited, joined, signed_in }
import ./helpers/freezers { put_away }
import ./helpers/homes { household, household_id_of, move_in, send_invitation }
import ./helpers/sent_plans { send_and_withdraw, try_plans }
import ./helpers/trades { offer_to, salmon_for_berries }
import ./main { play }
import ./offers
import ./people

// This fails if a user can see or change what's another's, or use what's only for staff. It finds
// each export by itself.
test "each route keeps users apart" with scenarios {
  set_time_limit(5m)
  access_test.run(play, set_up_users, [
    :shared("/_calls/account/join"),
    :shared("/_calls/reset/*"),
    // Two households that move to the same place become neighbors, and see each other's names.
    :shared_input("POST /_calls/households/update", "community"),
  ])
}

// The test above lets a `:shared` route send anything. This one plays a scene twice, changing only
// a secret, and fails if any route then sends an outsider something different.
test "only staff can tell what a member's email address is" with scenarios {
  set_time_limit(5m)
  two_worlds.run(play, worlds => {
    (admin, (bo, _)) = (signed_in("admin"), invited("bo"))
    _ = worlds.secretly_either(
      owner: admin,
      outsiders: [bo, anonymous()],
      () => admin.post_call(Server.people.invite("Ann", "ann@example.com", :member)),
      () => admin.post_call(Server.people.invite("Ann", "amy@example.com", :member)),
    )

    // two_worlds can't make up an invitation, an offer or a plan that works.
    move_in(household("Di"), bo, "bo")
    send_invitation(bo, "ann")
    put_away(household("Cy"), :salmon, 30, 2)
    asking = Server.offers.propose(
      household_id_of(bo, "Cy"),
      Terms { gets: lot(1, :salmon) },
      "ann@example.com",
    )
    _ = bo.send(asking)
    expect anonymous().send(asking) fails e and e.kind is :signed_out
    put_away(bo, :moose, 0, 1)
    put_away(household("Ed"), :moose, 12, 1)
    try_plans([bo, anonymous()])
  })
}

test "a long history is cut short, but never at an offer that could be open" {
  var db = State {}
  gift = Terms { gives: lot(1, :salmon) }
  for hour in 0..60 {
    made_at = Moment.epoch() + 1h * hour
    db.offers.insert(hour.zero_pad(2), Offer {
      proposer_id: "bos",
      recipient_id: "anns",
      terms: gift,
      note: "",
      made_at,
    })
  }

  anns = Home { id: "anns", profile: Profile { name: "Ann's house", community: "Bethel" } }
  expect recent_offers(db, anns, Moment.epoch() + 60h).size == 60
  later = recent_offers(db, anns, Moment.epoch() + 1000h)
  expect later.size == 50 and later.has("59") and not later.has("09")
}

// List what a lower role may use after `except`, so that a route that's added later is refused too.
const only_for_admins = """
  /_calls/people/* except /_calls/people/list /_calls/people/invite /_calls/people/withdraw
  /_calls/people/set_disabled
  """

// This is called for each of two users, on one server. If the test can't make an export work, it
// prints a line to add here, and a release waits for that.
fn set_up_users(name: Str) -> Customer {
  (user, signed_out, admin) = (joined(name), joined("old-{name}"), signed_in("admin"))
  expect signed_out.post("/_calls/sign_out", "").status() == 204
  ((clerk, _), (leaver, leaver_id)) =
    (invited("clerk-{name}", :staff), invited("left-{name}", :staff))
  founder = household("founder-{name}", community: name)
  move_in(founder, user, name)
  move_in(founder, leaver, "left-{name}")

  // A freezer has no text in it, so its counts are what tell the two users' apart.
  packages = if name == access_test.names[0] { 6_030 } else { 7_030 }
  for food in Food.all { put_away(user, food, packages, 2) }
  neighbor = household("next-to-{name}", community: name)
  put_away(neighbor, :blueberries, packages, 1)
  put_away(neighbor, :moose, 0, 1)
  _ = offer_to(user, "next-to-{name}", salmon_for_berries(1, 1), note: "From {name}")
  gift = Terms { gives: lot(1, :blueberries) }
  large_gift = Terms { gives: lot(packages / 5, :blueberries) }
  user.send(Server.answers.accept(offer_to(neighbor, "founder-{name}", large_gift)))
  user.send(Server.answers.decline(offer_to(neighbor, "founder-{name}", gift)))
  _ = offer_to(neighbor, "founder-{name}", gift)
  send_invitation(neighbor, name)
  put_away(household("short-{name}", community: name), :cod, 0, 1)
  send_and_withdraw(user, choices: Choices { gives_away: true }, note: "From {name}")
  Customer {
    people: [user],
    staff: [copy admin, copy clerk],  // They may see every user's data.
    staff_only: ["/_calls/people/*"],
    refused: [(signed_out, "/_calls/account/my_name"), (clerk, only_for_admins)],
    leavers: [(leaver, admin.new_call(Server.people.set_disabled(leaver_id, true)))],
  }
}

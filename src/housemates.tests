import test_tabs { css }
import server/scenarios { becomes_true, stored_rows }
import ./answers
import ./helpers/accounts { joined, set_disabled }
import ./helpers/fixtures { ann_and_bo }
import ./helpers/freezers { count_of, put_away }
import ./helpers/homes { household, household_id_of, housemate_of, move_in, move_out, send_invitation }
import ./helpers/trades { offer_to, salmon_for_berries, trade }
import ./households
import ./main { play }
import ./neighbors
import ./offers
import ./stocks

with scenarios

test "a housemate shares the freezer and the offers, until they're removed" {
  play(() => {
    ((ann, bo), cy) = (ann_and_bo(), joined("Cy"))
    move_in(bo, cy, "CY")
    id = offer_to(ann, "Bo", salmon_for_berries(8, 6))
    cy.send(Server.answers.accept(id))
    expect count_of(cy, :salmon) == 10 and count_of(bo, :salmon) == 10

    send_invitation(cy, "Cy")
    move_out(bo, "Cy")
    expect cy.send(Server.stocks.outlook()) fails e and e.code == "no_household"
    expect cy.send(Server.housemates.join(household_id_of(ann, "Bo"))) fails e
      and e.kind is :not_found
  })
}

test "someone who is removed needs a new invitation, even if they were invited twice" {
  play(() => {
    (ann, bo) = ann_and_bo()
    cy = housemate_of(ann, "Cy")
    for name in ["Cy", "Di"] { send_invitation(ann, name) }
    move_out(ann, "Cy")
    expect cy.send(Server.housemates.join(household_id_of(bo, "Ann"))) fails e
      and e.kind is :not_found
    expect ann.send(Server.housemates.roster()).invited == ["di@example.com"]

    move_in(ann, cy, "Cy")
    expect count_of(cy, :salmon) == 30
  })
}

test "a housemate can't accept their own household's offer" {
  play(() => {
    (ann, _) = ann_and_bo()
    cy = housemate_of(ann, "Cy")
    id = offer_to(ann, "Bo", salmon_for_berries(8, 6))
    expect cy.send(Server.answers.accept(id)) fails e and e.kind is :forbidden
  })
}

test "nobody joins by another's invitation, a canceled one, or while they have a household" {
  play(() => {
    ((ann, bo), cy, mal) = (ann_and_bo(), joined("Cy"), joined("Mal"))
    joining = Server.housemates.join(household_id_of(bo, "Ann"))
    for name in ["Bo", "Cy"] { send_invitation(ann, name) }
    expect mal.send(Server.housemates.my_invitations()).is_empty()
    expect mal.send(joining) fails e and e.kind is :not_found
    expect bo.send(joining) fails e and e.message == "You already belong to a household."
    ann.send(Server.housemates.cancel_invitation("cy@example.com"))
    expect cy.send(joining) fails e and e.kind is :not_found
  })
}

test "an invitation isn't for an address that's only like the guest's" {
  play(() => {
    ((ann, bo), cy) = (ann_and_bo(), joined("Cy"))
    for address in ["cy@example.org", "cy@example.co", "c.y@example.com", "cy+home@example.com"] {
      ann.send(Server.housemates.invite(Email.read(address) else never))
    }

    expect cy.send(Server.housemates.my_invitations()).is_empty()
    expect cy.send(Server.housemates.join(household_id_of(bo, "Ann"))) fails e
      and e.kind is :not_found
  })
}

test "a household has up to ten invitations waiting" {
  play(() => {
    ann = household("Ann")
    for number in 1..=10 { send_invitation(ann, "cousin{number}") }
    expect send_invitation(ann, "Cy") fails e and e.message.contains("Cancel one first.")
  })
}

test "a household closes when its last person leaves, and no neighbor can make them" {
  play(() => {
    (ann, bo) = ann_and_bo()
    earlier = trade(ann, bo, salmon_for_berries(1, 1))
    id = offer_to(ann, "Bo", salmon_for_berries(8, 6))
    leaving = Server.housemates.remove(Seen.of(ann.send(Server.housemates.roster()).people[0]))
    expect bo.send(leaving) fails e and e.kind is :not_found
    expect stored_rows("freezers").size == 2
    ann.send(leaving)
    expect stored_rows("freezers").size == 1 and count_of(bo, :salmon) == 3
    expect bo.send(Server.offers.one(earlier)).partner_contact is none
    expect stored_rows("households").count(row => row.value.contains("Ask for")) == 1
    expect bo.send(Server.neighbors.list()).is_empty()
    expect bo.send(Server.answers.accept(id)) fails e and e.message.contains("no longer one of")
  })
}

test "a household can't be seen, traded with or joined while its only person is disabled" {
  play(() => {
    (ann, bo) = ann_and_bo()
    earlier = trade(ann, bo, salmon_for_berries(1, 1))
    offer_id = offer_to(ann, "Bo", salmon_for_berries(8, 6))
    joining = Server.housemates.join(household_id_of(bo, "Ann"))
    send_invitation(ann, "Cy")
    set_disabled("Ann", true)
    expect bo.send(Server.neighbors.list()).is_empty()
    expect bo.send(Server.answers.accept(offer_id)) fails e and e.message.contains("no longer")
    expect bo.send(Server.offers.one(earlier)).partner_contact is none
    expect joined("Cy").send(joining) fails e and e.kind is :not_found

    set_disabled("Ann", false)
    expect bo.send(Server.offers.one(earlier)).partner_contact == "Ask for Ann on channel 68"
    bo.send(Server.answers.accept(offer_id))
  })
}

test "Ann invites Cy, who joins and later leaves" with test_tabs {
  play(() => {
    (hers, his) = (household("Ann").open_tab("/household"), joined("Cy").open_tab("/household"))
    hers.type("A housemate's email", "cy@example.com")
    hers.click("Invite")
    expect hers.is_visible("Cancel the invitation to cy@example.com")
    expect becomes_true(10s, () => his.is_visible("Join Ann's house"))
    scenarios.wait(1s)
    his.click("Join Ann's house")
    expect his.texts(css(".housemate")) == ["Ann", "Cy (you)"]

    his.click("Leave this household")
    his.click("Yes, leave")
    expect his.is_visible("Set up your household")
    expect becomes_true(5s, () => hers.texts(css("li .housemate, li small")) == ["Ann (you)"])
  })
}

test "two people leave at once, and the last is warned before the freezer is erased"
    with test_tabs {
  play(() => {
    (ann, _) = ann_and_bo()
    cy = housemate_of(ann, "Cy")
    (hers, his) = (ann.open_tab("/household"), cy.open_tab("/household"))
    for tab in [hers, his] { tab.click("Leave this household") }
    for tab in [his, hers] { tab.click("Yes, leave") }
    expect count_of(ann, :salmon) == 30
    expect hers.screen().contains("Someone has just joined or left, so nothing was changed.")

    hers.click("Leave this household")
    expect hers.is_visible("Nobody else is in it, so its freezer will be erased.")
    hers.click("Yes, leave")
    expect hers.is_visible("Set up your household") and stored_rows("freezers").size == 1
  })
}

// Housemates come and go while the question is open, or while the answer is on its way.
test "leaving does just what its warning said, or nothing" with test_tabs {
  set_time_limit(3m)
  (when_asked, when_saved, is_late) = (each(0..=2), each(0..=2), each(false, true))
  play(() => {
    (ann, names) = (household("Ann"), ["Cy", "Di"])
    guests = names.map(name => joined(name))
    put_away(ann, :salmon, 30, 2)
    for i in 0..when_asked { move_in(ann, guests[i], names[i]) }
    tab = ann.open_tab("/household")
    tab.click("Leave this household")
    was_warned = tab.is_visible("Nobody else is in it, so its freezer will be erased.")
    expect was_warned == (when_asked == 0)

    if is_late {
      tab.set_network(:late_request(5s))
      tab.click("Yes, leave")
    }

    for i in when_asked..when_saved { move_in(ann, guests[i], names[i]) }
    for i in when_saved..when_asked { move_out(ann, names[i]) }
    scenarios.wait(10s)
    if not is_late { tab.click("Yes, leave") }

    has_left = ann.post_call(Server.households.mine()).status() == 403
    expect has_left == (was_warned == (when_saved == 0))
    expect stored_rows("freezers").is_empty() == (has_left and was_warned)
  })
}

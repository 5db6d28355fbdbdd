import server/scenarios { stored_rows }
import ./answers
import ./helpers/accounts { joined, set_disabled }
import ./helpers/fixtures { ann_and_bo }
import ./helpers/freezers { count_of }
import ./helpers/homes {
  household, household_id_of, housemate_of, move_in, move_out, send_invitation,
}
import ./helpers/trades { offer_to, salmon_for_berries, trade }
import ./main { play }
import ./neighbors
import ./offers
import ./stocks

with scenarios

test "a housemate shares the freezer and the offers, until they're removed" {
  play(() => {
    ((ann, bo), cy) = (ann_and_bo(), joined("Cy"))
    move_in(bo, cy, "CY")
    id = offer_to(ann, "Bo", salmon_for_berries(8, 6))
    cy.send(Server.answers.accept(id))
    expect count_of(cy, :salmon) == 10 and count_of(bo, :salmon) == 10

    send_invitation(cy, "Cy")
    move_out(bo, "Cy")
    expect cy.send(Server.stocks.outlook()) fails e and e.code == "no_household"
    expect cy.send(Server.housemates.join(household_id_of(ann, "Bo"))) fails e
      and e.kind is :not_found
  })
}

test "someone who is removed needs a new invitation, even if they were invited twice" {
  play(() => {
    (ann, bo) = ann_and_bo()
    cy = housemate_of(ann, "Cy")
    for name in ["Cy", "Di"] { send_invitation(ann, name) }
    move_out(ann, "Cy")
    expect cy.send(Server.housemates.join(household_id_of(bo, "Ann"))) fails e
      and e.kind is :not_found
    expect ann.send(Server.housemates.roster()).invited == ["di@example.com"]

    move_in(ann, cy, "Cy")
    expect count_of(cy, :salmon) == 30
  })
}

test "a housemate can't accept their own household's offer" {
  play(() => {
    (ann, _) = ann_and_bo()
    cy = housemate_of(ann, "Cy")
    id = offer_to(ann, "Bo", salmon_for_berries(8, 6))
    expect cy.send(Server.answers.accept(id)) fails e and e.kind is :forbidden
  })
}

test "nobody joins by another's invitation, a canceled one, or while they have a household" {
  play(() => {
    ((ann, bo), cy, mal) = (ann_and_bo(), joined("Cy"), joined("Mal"))
    joining = Server.housemates.join(household_id_of(bo, "Ann"))
    for name in ["Bo", "Cy"] { send_invitation(ann, name) }
    expect mal.send(Server.housemates.my_invitations()).is_empty()
    expect mal.send(joining) fails e and e.kind is :not_found
    expect bo.send(joining) fails e and e.message == "You already belong to a household."
    ann.send(Server.housemates.cancel_invitation("cy@example.com"))
    expect cy.send(joining) fails e and e.kind is :not_found
  })
}

test "an invitation isn't for an address that's only like the guest's" {
  play(() => {
    ((ann, bo), cy) = (ann_and_bo(), joined("Cy"))
    for address in ["cy@example.org", "cy@example.co", "c.y@example.com", "cy+home@example.com"] {
      ann.send(Server.housemates.invite(Email.read(address) else never))
    }

    expect cy.send(Server.housemates.my_invitations()).is_empty()
    expect cy.send(Server.housemates.join(household_id_of(bo, "Ann"))) fails e
      and e.kind is :not_found
  })
}

test "a household has up to ten invitations waiting" {
  play(() => {
    ann = household("Ann")
    for number in 1..=10 { send_invitation(ann, "cousin{number}") }
    expect send_invitation(ann, "Cy") fails e and e.message.contains("Cancel one first.")
  })
}

test "a household closes when its last person leaves, and no neighbor can make them" {
  play(() => {
    (ann, bo) = ann_and_bo()
    earlier = trade(ann, bo, salmon_for_berries(1, 1))
    id = offer_to(ann, "Bo", salmon_for_berries(8, 6))
    leaving = Server.housemates.remove(Seen.of(ann.send(Server.housemates.roster()).people[0]))
    expect bo.send(leaving) fails e and e.kind is :not_found
    expect stored_rows("freezers").size == 2
    ann.send(leaving)
    expect stored_rows("freezers").size == 1 and count_of(bo, :salmon) == 3
    expect bo.send(Server.offers.one(earlier)).partner_contact is none
    expect stored_rows("households").count(row => row.value.contains("Ask for")) == 1
    expect bo.send(Server.neighbors.list()).is_empty()
    expect bo.send(Server.answers.accept(id)) fails e and e.message.contains("no longer one of")
  })
}

test "a household can't be seen, traded with or joined while its only person is disabled" {
  play(() => {
    (ann, bo) = ann_and_bo()
    earlier = trade(ann, bo, salmon_for_berries(1, 1))
    offer_id = offer_to(ann, "Bo", salmon_for_berries(8, 6))
    joining = Server.housemates.join(household_id_of(bo, "Ann"))
    send_invitation(ann, "Cy")
    set_disabled("Ann", true)
    expect bo.send(Server.neighbors.list()).is_empty()
    expect bo.send(Server.answers.accept(offer_id)) fails e and e.message.contains("no longer")
    expect bo.send(Server.offers.one(earlier)).partner_contact is none
    expect joined("Cy").send(joining) fails e and e.kind is :not_found

    set_disabled("Ann", false)
    expect bo.send(Server.offers.one(earlier)).partner_contact == "Ask for Ann on channel 68"
    bo.send(Server.answers.accept(offer_id))
  })
}

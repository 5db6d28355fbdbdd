import server/scenarios { move_clock, wait }
import ../share/foods { Food }
import ../share/helpers { lot }
import ./helpers/accounts { signed_in }
import ./helpers/fixtures { ann_and_bo }
import ./helpers/freezers { count_of, put_away }
import ./helpers/homes { change_details, household, household_id_of }
import ./helpers/trades { offer_to, salmon_for_berries, trade }
import ./main { play }

with scenarios

test "each household sees an offer from its own side, and nobody else sees it" {
  play(() => {
    ((ann, bo), cy) = (ann_and_bo(), household("Cy"))
    id = offer_to(ann, "Bo", salmon_for_berries(8, 6))
    (hers, his) = (ann.send(Server.offers.one(id)), bo.send(Server.offers.one(id)))
    expect hers.stage == :theirs_to_answer and hers.terms == salmon_for_berries(8, 6)
    expect his.stage == :yours_to_answer and his.terms.gives == lot(6, :blueberries)
    expect his.partner_name == "Ann's house" and his.partner_contact is none
    expect count_of(ann, :salmon) == 30 and count_of(bo, :salmon) == 2

    expect cy.send(Server.offers.list()).is_empty()
    expect cy.send(Server.offers.one(id)) fails e and e.kind is :not_found
  })
}

test "nobody can offer or ask for more than is spare" {
  play(() => {
    (ann, _) = ann_and_bo()
    for (deal, reason) in [
      (salmon_for_berries(11, 7), "You can spare only 10 packages of salmon."),
      (salmon_for_berries(10, 8), "Bo's house can spare only 7 packages of blueberries."),
      (Terms { gives: lot(1, :blueberries) }, "You can't spare any blueberries."),
      (Terms { gets: lot(1, :moose) }, "Bo's house can't spare any moose."),
    ] {
      expect offer_to(ann, "Bo", deal) fails e and e.message == reason
    }

    _ = offer_to(ann, "Bo", salmon_for_berries(10, 7))
  })
}

test "a household can't make an offer to itself, or to one in another place" {
  play(() => {
    ((ann, bo), far) = (ann_and_bo(), household("Cy", community: "Nome"))
    asking = Server.offers.propose(household_id_of(bo, "Ann"), Terms { gets: lot(1, :salmon) }, "")
    expect ann.send(asking) fails e and e.kind is :not_found
    expect far.send(asking) fails e and e.kind is :not_found
  })
}

test "two households can't have the same swap open twice, whoever proposes it" {
  play(() => {
    (ann, bo) = ann_and_bo()
    _ = offer_to(ann, "Bo", salmon_for_berries(3, 3))
    expect offer_to(ann, "Bo", salmon_for_berries(2, 2)) fails e and e.message.contains("already")
    expect offer_to(bo, "Ann", salmon_for_berries(3, 3).flipped()) fails e
      and e.message.contains("already")
  })
}

test "a household makes up to 20 offers in a day" {
  play(() => {
    (ann, _) = (household("Ann"), household("Bo"))
    for food in Food.all[..21] { put_away(ann, food, 30, 1) }
    for food in Food.all[1..21] { _ = offer_to(ann, "Bo", Terms { gives: lot(1, food) }) }
    one_more = Terms { gives: lot(1, :salmon) }
    expect offer_to(ann, "Bo", one_more) fails e and e.message.contains("Try again tomorrow.")
    wait(24h)
    _ = offer_to(ann, "Bo", one_more)
  })
}

// ## How to reach the other household

const reach_ann: Text = "Ask for Ann on channel 68"
const reach_bo: Text = "Ask for Bo on channel 68"

// An offer as it's shown by itself, which has to be just as it's listed. A session lasts for 30
// days, so this signs in afresh.
fn offer_shown_to(name: Str, id: Str) -> OfferView {
  client = signed_in(name)
  shown = client.send(Server.offers.one(id))
  expect client.send(Server.offers.list()).has(shown)
  shown
}

// What Ann is shown of Bo's details, and then Bo of Ann's.
fn contacts_in(id: Str) -> (Text?, Text?) {
  (offer_shown_to("Ann", id).partner_contact, offer_shown_to("Bo", id).partner_contact)
}

test "an accepted offer shows the current details, until 720 hours after it was sent" {
  play(() => {
    (ann, bo) = ann_and_bo()
    gift = Terms { gives: lot(2, :salmon) }
    id = trade(ann, bo, gift, note: "Caught in July", open_for: 24h * 13)
    move_clock(719h - 24h * 13)
    change_details(ann, contact: "555-0142")
    expect contacts_in(id) == (reach_bo, "555-0142")

    move_clock(1h)
    expect contacts_in(id) == (none, none)
    his = offer_shown_to("Bo", id)
    expect his.stage == :accepted and his.terms == Terms { gets: lot(2, :salmon) }
    expect his.partner_name == "Ann's house" and his.note == "Caught in July"
  })
}

test "an accepted offer shows no details while the two households live apart" {
  play(() => {
    (ann, bo) = ann_and_bo()
    id = trade(ann, bo, Terms { gives: lot(2, :salmon) })
    move_clock(24h)
    change_details(ann, community: "Nome", contact: "Blue house, 555-0199")
    expect contacts_in(id) == (none, none)

    move_clock(24h * 4)
    change_details(ann, community: "Bethel")
    expect contacts_in(id) == (reach_bo, "Blue house, 555-0199")
  })
}

test "each accepted offer has its own 30 days" {
  play(() => {
    (ann, bo) = ann_and_bo()
    first = trade(ann, bo, Terms { gives: lot(2, :salmon) })
    move_clock(24h * 25)
    second = trade(ann, bo, Terms { gives: lot(2, :salmon) })
    move_clock(24h * 15)
    expect contacts_in(first) == (none, none) and contacts_in(second) == (reach_bo, reach_ann)

    move_clock(24h * 16)
    expect contacts_in(first) == (none, none) and contacts_in(second) == (none, none)
  })
}

import server/scenarios { TestClient, wait }
import ./freezer { lot }
import ./households { household }
import ./main { play }
import ./neighbors { ann_and_bo }
import ./stocks { count_of, put_away }
import ../share/foods { Food }

with scenarios

pub fn id_of(asker: TestClient, name: Str) -> Text {
  everyone = asker.send(Server.neighbors.list())
  (everyone.first_where(it => it.name == "{name}'s house") else panic("not a neighbor")).id
}

pub fn offer_to(proposer: TestClient, name: Str, deal: Terms, note: Note = "") -> Text {
  proposer.send(Server.offers.propose(id_of(proposer, name), deal, note))
}

pub fn salmon_for_berries(salmon: Int, berries: Int) -> Terms {
  Terms { gives: lot(salmon, :salmon), gets: lot(berries, :blueberries) }
}

test "each household sees an offer from its own side, and nobody else sees it" {
  play(() => {
    ((ann, bo), cy) = (ann_and_bo(), household("Cy"))
    id = offer_to(ann, "Bo", salmon_for_berries(8, 6))
    (hers, his) = (ann.send(Server.offers.one(id)), bo.send(Server.offers.one(id)))
    expect hers.stage == :theirs_to_answer and hers.terms == salmon_for_berries(8, 6)
    expect his.stage == :yours_to_answer and his.terms.gives == lot(6, :blueberries)
    expect his.partner_name == "Ann's house" and his.partner_contact is none
    expect count_of(ann, :salmon) == 30 and count_of(bo, :salmon) == 2

    expect cy.send(Server.offers.list()).is_empty()
    expect cy.send(Server.offers.one(id)) fails e and e.kind is :not_found
  })
}

test "nobody can offer or ask for more than is spare" {
  play(() => {
    (ann, _) = ann_and_bo()
    for (deal, reason) in [
      (salmon_for_berries(11, 7), "You can spare only 10 packages of salmon."),
      (salmon_for_berries(10, 8), "Bo's house can spare only 7 packages of blueberries."),
      (Terms { gives: lot(1, :blueberries) }, "You can't spare any blueberries."),
      (Terms { gets: lot(1, :moose) }, "Bo's house can't spare any moose."),
    ] {
      expect offer_to(ann, "Bo", deal) fails e and e.message == reason
    }

    _ = offer_to(ann, "Bo", salmon_for_berries(10, 7))
  })
}

test "a household can't make an offer to itself, or to one in another place" {
  play(() => {
    ((ann, bo), far) = (ann_and_bo(), household("Cy", community: "Nome"))
    asking = Server.offers.propose(id_of(bo, "Ann"), Terms { gets: lot(1, :salmon) }, "")
    expect ann.send(asking) fails e and e.kind is :not_found
    expect far.send(asking) fails e and e.kind is :not_found
  })
}

test "two households can't have the same swap open twice, whoever proposes it" {
  play(() => {
    (ann, bo) = ann_and_bo()
    _ = offer_to(ann, "Bo", salmon_for_berries(3, 3))
    expect offer_to(ann, "Bo", salmon_for_berries(2, 2)) fails e and e.message.contains("already")
    expect offer_to(bo, "Ann", salmon_for_berries(3, 3).flipped()) fails e
      and e.message.contains("already")
  })
}

test "a household makes up to 20 offers in a day" {
  play(() => {
    (ann, _) = (household("Ann"), household("Bo"))
    for food in Food.all[..21] { put_away(ann, food, 30, 1) }
    for food in Food.all[1..21] { _ = offer_to(ann, "Bo", Terms { gives: lot(1, food) }) }
    one_more = Terms { gives: lot(1, :salmon) }
    expect offer_to(ann, "Bo", one_more) fails e and e.message.contains("Try again tomorrow.")
    wait(24h)
    _ = offer_to(ann, "Bo", one_more)
  })
}

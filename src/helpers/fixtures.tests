// The households that many scenes start from. All of them are in Bethel.
import server/scenarios { TestClient, move_clock }
import ../../share/helpers { lot }
import ../../share/terms { Terms }
import ../answers
import ./freezers { fill, put_away }
import ./homes { change_details, household }
import ./trades { offer_to }

// ## Salmon and blueberries

// Ann can spare 10 salmon and is 6 blueberries short. Bo can spare 7 blueberries and is 8 salmon
// short.
pub fn ann_and_bo() -> (TestClient, TestClient) {
  (ann, bo) = (household("Ann"), household("Bo"))
  put_away(ann, :salmon, 30, 2)
  put_away(ann, :blueberries, 4, 1)
  put_away(bo, :salmon, 2, 1)
  put_away(bo, :blueberries, 37, 3)
  (ann, bo)
}

// ## A swap of salmon for moose

// Returns Ann, Bo and the id of her open offer of 12 salmon for 12 of his moose.
pub fn swap_on_offer() -> (TestClient, TestClient, Text) {
  ann = household("Ann", foods: [(:salmon, 50), (:moose, 3)])
  bo = household("Bo", foods: [(:salmon, 0), (:moose, 32)])
  change_details(ann, contact: "555-0101")
  change_details(bo, contact: "Channel 68")
  (ann, bo, offer_to(ann, "Bo", Terms { gives: lot(12, :salmon), gets: lot(12, :moose) }))
}

pub fn accepted_swap() -> (TestClient, TestClient, Text) {
  (ann, bo, swap) = swap_on_offer()
  bo.send(Server.answers.accept(swap))
  (ann, bo, swap)
}

pub fn cys_household() -> TestClient { household("Cy", foods: [(:salmon, 4)]) }

// Returns the ids of Ann's offers that are expired, declined, withdrawn and open.
pub fn unaccepted_offers() -> (TestClient, TestClient, List<Text>) {
  (ann, bo, expired) = swap_on_offer()
  move_clock(24h * 14)
  gift = Terms { gives: lot(1, :salmon) }
  declined = offer_to(ann, "Bo", gift)
  bo.send(Server.answers.decline(declined))
  withdrawn = offer_to(ann, "Bo", gift)
  ann.send(Server.answers.withdraw(withdrawn))
  (ann, bo, [expired, declined, withdrawn, offer_to(ann, "Bo", gift)])
}

// ## Four households to plan among

pub type FourHouseholds = (TestClient, TestClient, TestClient, TestClient)

// They start their households in this order.
pub fn four_households() -> FourHouseholds {
  (household("Ann"), household("Bo"), household("Cy"), household("Di"))
}

pub fn fill_all(everyone: FourHouseholds, today: Int = 0) {
  (ann, bo, cy, di) = everyone
  fill(ann, [(:salmon, 50), (:moose, 3), (:blueberries, 7)], today: today)
  fill(bo, [(:salmon, 0), (:moose, 32), (:blueberries, 30)], today: today)
  fill(cy, [(:salmon, 4), (:moose, 23)], today: today)
  fill(di, [(:blueberries, 48)], today: today)
}

pub fn bethel() -> FourHouseholds {
  everyone = four_households()
  fill_all(everyone)
  everyone
}

// Returns Ann, who is 6 blueberries short. Bo can spare 10, and Cy and Di 20 each.
pub fn only_blueberries() -> TestClient {
  (ann, bo, cy, di) = four_households()
  for (client, count) in [(copy ann, 14), (bo, 30), (cy, 40), (di, 40)] {
    fill(client, [(:blueberries, count)])
  }

  ann
}

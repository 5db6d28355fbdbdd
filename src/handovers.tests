import server/scenarios { TestClient, move_clock }
import ../share/foods { Food }
import ../share/terms { Terms }
import ./account { signed_in }
import ./answers
import ./freezer { lot }
import ./households { change_details, household }
import ./housemates { move_out, own_id }
import ./main { play }
import ./offers { offer_to }
import ./people
import ./stocks { count_of, entry_of }

with scenarios

// Each food is eaten at 1 a week, with its harvest 140 days off.
fn stocked(name: Str, counts: List<(Food, Size)>) -> TestClient {
  client = household(name)
  for (food, packages) in counts {
    client.send(Server.stocks.add(food, entry_of(packages, 1, 140)))
  }

  client
}

// Returns Ann, Bo and the id of her open offer of 12 salmon for 12 of his moose.
pub fn swap_on_offer() -> (TestClient, TestClient, Text) {
  ann = stocked("Ann", [(:salmon, 50), (:moose, 3)])
  bo = stocked("Bo", [(:salmon, 0), (:moose, 32)])
  change_details(ann, contact: "555-0101")
  change_details(bo, contact: "Channel 68")
  (ann, bo, offer_to(ann, "Bo", Terms { gives: lot(12, :salmon), gets: lot(12, :moose) }))
}

pub fn accepted_swap() -> (TestClient, TestClient, Text) {
  (ann, bo, swap) = swap_on_offer()
  bo.send(Server.answers.accept(swap))
  (ann, bo, swap)
}

pub fn cys_household() -> TestClient { stocked("Cy", [(:salmon, 4)]) }

// A trade that's listed has to be just as it's shown by itself.
pub fn to_hand_over(client: TestClient) -> List<Text> {
  listed = client.send(Server.handovers.list())
  for it in listed {
    expect it.is_to_hand_over and client.send(Server.offers.one(it.id)) == it
  }

  listed.map(it => it.id)
}

fn traded(client: TestClient) -> List<Text> {
  client.send(Server.offers.list())
    .filter(it => it.stage == :accepted and not it.is_to_hand_over)
    .map(it => it.id)
}

fn contacts(client: TestClient) -> List<Text?> {
  client.send(Server.handovers.list()).map(it => it.partner_contact)
}

// Ann's salmon and moose, and then Bo's.
fn counts(ann: TestClient, bo: TestClient) -> List<Int> {
  [count_of(ann, :salmon), count_of(ann, :moose), count_of(bo, :salmon), count_of(bo, :moose)]
}

test "accepting puts a trade on both households' lists, with how to reach each other" {
  play(() => {
    ((ann, bo, swap), cy) = (swap_on_offer(), cys_household())
    expect [ann, bo, cy].all(it => to_hand_over(it).is_empty())

    bo.send(Server.answers.accept(swap))
    for client in [ann, bo] {
      expect to_hand_over(client) == [swap] and traded(client).is_empty()
    }

    expect contacts(ann) == ["Channel 68"] and contacts(bo) == ["555-0101"]
    expect counts(ann, bo) == [38, 15, 12, 20] and to_hand_over(cy).is_empty()
  })
}

test "the offer that was made first comes first, whichever was accepted first" {
  play(() => {
    ((ann, bo, swap), cy) = (swap_on_offer(), cys_household())
    move_clock(1h)
    gift = offer_to(ann, "Cy", Terms { gives: lot(5, :salmon) })
    cy.send(Server.answers.accept(gift))
    bo.send(Server.answers.accept(swap))
    expect to_hand_over(ann) == [swap, gift] and to_hand_over(cy) == [gift]
  })
}

// ## Contact details end as they do for any trade

test "a trade stays on the list after 720 hours, but its contact details don't" {
  play(() => {
    (_, _, swap) = accepted_swap()
    move_clock(719h)
    expect contacts(signed_in("Ann")) == ["Channel 68"]
    for later in [1h, 24h * 700] {
      move_clock(later)
      for client in [signed_in("Ann"), signed_in("Bo")] {
        expect to_hand_over(client) == [swap] and contacts(client) == [none]
      }
    }
  })
}

type Departure = moves_away | leaves | is_disabled

fn depart(client: TestClient, departure: Departure) {
  match departure {
    :moves_away => change_details(client, community: "Nome")
    :leaves => move_out(client, client)
    :is_disabled => signed_in("admin").send(Server.people.set_disabled(own_id(client), true))
  }
}

test "a trade stays on the list when the other household has gone, but its details don't" (
  departure: Departure,
) {
  play(() => {
    (ann, bo, swap) = accepted_swap()
    depart(bo, departure)
    expect to_hand_over(ann) == [swap] and contacts(ann) == [none]
  })
}

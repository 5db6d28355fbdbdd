// Making an offer, accepting it and handing it over.
import server/scenarios { TestClient, move_clock }
import ../../share/helpers { lot }
import ../../share/terms { Terms }
import ../answers
import ../handovers
import ../offers { Note }
import ./homes { household_id_of }

pub fn salmon_for_berries(salmon: Int, berries: Int) -> Terms {
  Terms { gives: lot(salmon, :salmon), gets: lot(berries, :blueberries) }
}

// Returns the offer's id.
pub fn offer_to(proposer: TestClient, name: Str, deal: Terms, note: Note = "") -> Text {
  proposer.send(Server.offers.propose(household_id_of(proposer, name), deal, note))
}

// Makes an offer, has it accepted, and returns its id. The terms are from the proposer's side, and
// the recipient is the person whom their household is named for.
pub fn trade(
  proposer: TestClient,
  recipient: TestClient,
  deal: Terms,
  note: Note = "",
  open_for: Duration = 0s,
) -> Text {
  id = offer_to(proposer, recipient.name, deal, note: note)
  if open_for > 0s { move_clock(open_for) }
  recipient.send(Server.answers.accept(id))
  id
}

pub fn hand_over(client: TestClient, id: Str) {
  client.send(Server.handovers.mark(id, is_handed_over: true))
}

pub fn put_back(client: TestClient, id: Str) {
  client.send(Server.handovers.mark(id, is_handed_over: false))
}

// A trade that's listed has to be just as it's shown by itself.
pub fn to_hand_over(client: TestClient) -> List<Text> {
  listed = client.send(Server.handovers.list())
  for it in listed {
    expect it.is_to_hand_over and client.send(Server.offers.one(it.id)) == it
  }

  listed.map(it => it.id)
}

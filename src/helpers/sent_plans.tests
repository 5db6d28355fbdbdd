// Sending a plan, and reading back the offers that it made.
import calls { Seen }
import server/scenarios { TestClient }
import ../../share/helpers { in_words, lot }
import ../../share/planning { Choices, Trade }
import ../../share/terms { Terms }
import ../answers
import ../offers { Note }
import ../plans
import ./homes { household_id_of }

pub fn plan_shown_to(client: TestClient, choices: Choices = Choices {}) -> Seen<List<Trade>> {
  Seen.of(planning.plan(client.send(Server.plans.basis()), choices).trades)
}

pub fn send_and_withdraw(client: TestClient, choices: Choices = Choices {}, note: Note = "") {
  for id in client.send(Server.plans.send(choices, plan_shown_to(client, choices: choices), note)) {
    client.send(Server.answers.withdraw(id))
  }
}

// For two_worlds, which can't make up a plan. Each outsider that has one sends it.
pub fn try_plans(outsiders: [TestClient]) {
  choices = Choices { gives_away: true }
  for outsider in outsiders {
    shown = plan_shown_to(outsider, choices: choices) catch _ { Seen.of(List<Trade>()) }
    _ = outsider.post_call(Server.plans.send(choices, shown, ""))
  }
}

// Oldest first, and from this household's side.
pub fn offers_of(client: TestClient) -> List<Text> {
  client.send(Server.offers.list()).reversed().map(it => {
    "{it.partner_name.replace("'s house", "")}: {in_words(it.terms)}"
  })
}

// Uses up some of the offers that Ann may make in a day, in `bethel`.
pub fn make_and_withdraw(ann: TestClient, count: Int) {
  asking =
    Server.offers.propose(household_id_of(ann, "Di"), Terms { gets: lot(1, :blueberries) }, "")
  for _ in 0..count { ann.send(Server.answers.withdraw(ann.send(asking))) }
}

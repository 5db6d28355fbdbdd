// Takes generated steps in both the server and a plain model of a village, and compares the two
// after each. Each household eats two salmon a week. The model is written from the rules in
// NOTES.md and README.md, and calls none of the server's code.
import calls { Edit, Seen }
import server/scenarios { TestClient, move_clock }
import ../share/helpers { lot }
import ../share/planning { Choices, Trade }
import ../share/terms { Terms }
import ./answers
import ./handovers { Outstanding }
import ./helpers/accounts { signed_in }
import ./helpers/freezers { count_of, entry_of, put_away }
import ./helpers/homes { change_details, household, household_id_of }
import ./helpers/trades { to_hand_over }
import ./main { play }
import ./neighbors
import ./offers
import ./plans
import ./stocks

// ## The model

type Who = ann | bo | cy
type Few = Int where 1 <= it <= 9
type Answer = accept | decline | withdraw

type Step =
  | offer(giver: Who, taker: Who, packages: Few, is_asked_for: Bool)
  | send_plan(Who, gives_away: Bool)
  | answer(Answer)
  | mark(Who, which: Few, is_handed_over: Bool)
  | recount(Who, Few, is_confirmed: Bool)
  | move(Who)
  | rename(Who, after: Who, is_loud: Bool)
  | wait(days: Few)

type Steps = List<Step> where it.size <= 12

data House { named_for: Who, packages: Int, harvest_day: Int, is_in_nome: Bool = false }
data Gift { id: Text, giver: Int, taker: Int, packages: Int, is_asked_for: Bool, made_on: Int }

data Village {
  houses: List<House>,
  made: List<Gift> = [],
  open: List<Gift> = [],
  given: List<Gift> = [],
  declined: List<Gift> = [],
  handed_over: Set<(Int, Text)> = Set(),  // who said so, and the gift's id
  today: Int = 0,
}

fn Village.add_offer(edit self, gift: Gift) {
  @made.push(gift)
  @open.push(gift)
}

// This is negative for a shortage.
fn Village.left_over(self, who: Int) -> Int {
  house = @houses[who]
  if @today >= house.harvest_day { return 0 }
  var packages = house.packages
  for _ in @today..house.harvest_day by 7 { packages -= 2 }
  packages
}

fn Village.are_neighbors(self, one: Int, other: Int) -> Bool {
  one != other and @houses[one].is_in_nome == @houses[other].is_in_nome
}

fn Village.neighbors_of(self, who: Int) -> List<Int> {
  [0, 1, 2].filter(other => @are_neighbors(who, other))
}

fn Village.can_give(self, gift: Gift) -> Bool {
  @are_neighbors(gift.giver, gift.taker) and gift.packages <= @left_over(gift.giver)
}

fn Village.pass_day(edit self) {
  @today += 1
  today = @today
  @open.retain(gift => today - gift.made_on < 14)
  for edit house in @houses {
    if (house.harvest_day - today) % 7 == 0 { house.packages = max(0, house.packages - 2) }
  }
}

fn Village.outstanding(self, who: Int) -> Outstanding? {
  waiting = @given.filter(it => it.involves(who) and not @handed_over.has((who, it.id)))
  if waiting.is_empty() { return none }
  Outstanding {
    food: :salmon,
    to_give: waiting.filter(it => it.giver == who).sum(it => it.packages),
    to_get: waiting.filter(it => it.taker == who).sum(it => it.packages),
  }
}

fn Gift.proposer(self) -> Int {
  if @is_asked_for { @taker } else { @giver }
}

fn Gift.recipient(self) -> Int {
  if @is_asked_for { @giver } else { @taker }
}

fn Gift.involves(self, who: Int) -> Bool { who == @giver or who == @taker }

fn Gift.terms(self) -> Terms {
  salmon = lot(@packages, :salmon)
  if @is_asked_for { Terms { gets: salmon } } else { Terms { gives: salmon } }
}

// With only one food, a plan has no swaps, and no run makes enough offers to reach the day's limit.
fn Village.plan(self, who: Int, gives_away: Bool) -> List<Gift> {
  is_asked_for = @left_over(who) < 0
  if not is_asked_for and not gives_away { return [] }
  counted =
    @open.filter(it => @can_give(it) and who == if is_asked_for { it.taker } else { it.giver })
  var to_move = @left_over(who).abs() - counted.sum(it => it.packages), gifts = List<Gift>()

  sign = if is_asked_for { 1 } else { -1 }
  for other in [0, 1, 2].sorted_by(it => -sign * @left_over(it)) {
    (giver, taker) = if is_asked_for { (other, who) } else { (who, other) }
    is_left_out = @open.any(
      it => (it.giver, it.taker) == (who, other) or (it.giver, it.taker) == (other, who)
    )
      or @declined.any(
        it => it.proposer() == who and it.recipient() == other and @today - it.made_on < 14
      )
    packages = min(to_move, sign * @left_over(other))
    if packages <= 0 or is_left_out or not @are_neighbors(who, other) { continue }
    gifts.push(Gift { id: "", giver, taker, packages, is_asked_for, made_on: @today })
    to_move -= packages
  }

  gifts
}

// ## Taking a step in both

fn as_trades(gifts: [Gift], ids: [Text]) -> List<Trade> {
  gifts.map(it => Trade { neighbor_id: ids[it.recipient()], terms: it.terms() })
}

fn send_plan_in_both(
  edit village: Village,
  client: TestClient,
  ids: [Text],
  who: Int,
  gives_away: Bool,
) {
  gifts = village.plan(who, gives_away)
  sending = Server.plans.send(Choices { gives_away }, Seen.of(as_trades(gifts, ids)), "")
  if gifts.is_empty() {
    expect client.send(sending) fails e and e.message == "There are no trades in your plan."
  } else {
    for i, id in client.send(sending) { village.add_offer(Gift { ..gifts[i], id }) }
  }
}

fn propose_in_both(edit village: Village, clients: [TestClient], ids: [Text], gift: Gift) {
  proposing = Server.offers.propose(ids[gift.recipient()], gift.terms(), "")
  is_repeat = village.open.any(it => it.giver == gift.giver and it.taker == gift.taker)
  if village.can_give(gift) and not is_repeat {
    village.add_offer(Gift { ..gift, id: clients[gift.proposer()].send(proposing) })
  } else {
    expect clients[gift.proposer()].send(proposing) fails e
      and e.kind
        == if village.are_neighbors(gift.giver, gift.taker) { :invalid } else { :not_found }
  }
}

// Answers the oldest open offer. If it can't be accepted, it goes to the back of the line.
fn answer_in_both(edit village: Village, clients: [TestClient], answer: Answer) {
  if village.open.is_empty() { return }
  gift = village.open.remove(0)
  recipient = clients[gift.recipient()]
  match answer {
    :decline => {
      recipient.send(Server.answers.decline(gift.id))
      village.declined.push(gift)
    }
    :withdraw => clients[gift.proposer()].send(Server.answers.withdraw(gift.id))
    :accept if village.can_give(gift) => {
      recipient.send(Server.answers.accept(gift.id))
      village.houses[gift.giver].packages -= gift.packages
      village.houses[gift.taker].packages += gift.packages
      village.given.push(gift)
    }
    :accept => {
      expect recipient.send(Server.answers.accept(gift.id)) fails e and e.kind is :invalid
      village.open.push(gift)
    }
  }
}

fn mark_in_both(
  edit village: Village,
  client: TestClient,
  who: Int,
  which: Int,
  is_handed_over: Bool,
) {
  gift = copy village.made[(which - 1) % village.made.size]
  marking = Server.handovers.mark(gift.id, is_handed_over)
  if not gift.involves(who) or not village.given.has(gift) {
    expect client.send(marking) fails e
      and e.kind == if gift.involves(who) { :invalid } else { :not_found }
    return
  }

  client.send(marking)
  if is_handed_over {
    _ = village.handed_over.add((who, gift.id))
  } else {
    _ = village.handed_over.swap_remove((who, gift.id))
  }
}

fn recount_in_both(
  edit village: Village,
  client: TestClient,
  who: Int,
  packages: Int,
  is_confirmed: Bool,
) {
  (house, owed) = (village.houses[who], village.outstanding(who))
  change = Edit.of(
    entry_of(house.packages, 2, house.harvest_day),
    entry_of(packages, 2, house.harvest_day),
  )
  recounting = Server.stocks.update(:salmon, change, if is_confirmed { owed } else { none })
  if is_confirmed or owed is none or packages == house.packages {
    _ = client.send(recounting)
    village.houses[who].packages = packages
  } else {
    expect client.send(recounting) fails e and e.kind is :invalid
  }
}

// Renames or moves a household, unless a neighbor there would have the same name.
fn change_in_both(
  edit village: Village,
  client: TestClient,
  who: Int,
  changed: House,
  is_loud: Bool = false,
) {
  spelled: Text = "{changed.named_for.name}'s house"
  name: Text = if is_loud { "{spelled.upper_ascii()}!" } else { spelled }
  community = if changed.is_in_nome { "Nome" } else { "Bethel" }
  is_taken = [0, 1, 2]
    .filter(other => other != who)
    .map(other => village.houses[other])
    .any(it => it.named_for == changed.named_for and it.is_in_nome == changed.is_in_nome)
  if is_taken {
    expect change_details(client, name: name, community: community) fails e and e.kind is :invalid
  } else {
    change_details(client, name: name, community: community)
    village.houses[who] = changed
  }
}

fn take_in_both(edit village: Village, edit clients: List<TestClient>, ids: [Text], step: Step) {
  match step {
    :offer(giver, taker, packages, is_asked_for) => {
      gift = Gift {
        id: "",
        giver: Int(giver),
        taker: Int(taker),
        packages,
        is_asked_for,
        made_on: village.today,
      }

      propose_in_both(edit village, clients, ids, gift)
    }
    :send_plan(who, gives_away) =>
      send_plan_in_both(edit village, clients[Int(who)], ids, Int(who), gives_away)
    :answer(answer) => answer_in_both(edit village, clients, answer)
    :mark(who, which, is_handed_over) =>
      mark_in_both(edit village, clients[Int(who)], Int(who), which, is_handed_over)
    :recount(who, few, is_confirmed) => if village.today < village.houses[Int(who)].harvest_day {
      recount_in_both(edit village, clients[Int(who)], Int(who), few * 3, is_confirmed)
    }
    :move(who) => {
      house = village.houses[Int(who)]
      moved = House { ..house, is_in_nome: not house.is_in_nome }
      change_in_both(edit village, clients[Int(who)], Int(who), moved)
    }
    :rename(who, after, is_loud) => {
      renamed = House { ..village.houses[Int(who)], named_for: after }
      change_in_both(edit village, clients[Int(who)], Int(who), renamed, is_loud: is_loud)
    }
    :wait(days) => {
      move_clock(24h * days)
      for _ in 0..days { village.pass_day() }

      // A session lasts for 30 days.
      if village.today % 28 < days { clients = Who.all.map(who => signed_in(who.name)) }
    }
  }
}

// ## Comparing what each household is shown

fn compare(village: Village, clients: [TestClient], ids: [Text]) {
  for who, client in clients {
    compare_count(village, client, who)
    compare_neighbors(village, client, ids, who)
    compare_matches(village, client, ids, who)
    compare_plan(village, client, ids, who)
    compare_contacts(village, client, who)
    compare_handovers(village, client, who)
    compare_totals(village, client, who)
  }
}

fn compare_count(village: Village, client: TestClient, who: Int) {
  expect count_of(client, :salmon) == village.houses[who].packages
}

fn compare_neighbors(village: Village, client: TestClient, ids: [Text], who: Int) {
  expect client.send(Server.neighbors.list())
      .map(it => (it.id, it.listing.spare(:salmon) - it.listing.shortage(:salmon)))
    == village.neighbors_of(who).map(other => (ids[other], village.left_over(other)))
}

fn compare_matches(village: Village, client: TestClient, ids: [Text], who: Int) {
  var suggested = List<(Text, Int)>()
  for other in village.neighbors_of(who) {
    for (giver, taker, sign) in [(who, other, -1), (other, who, 1)] {
      packages = min(village.left_over(giver), -village.left_over(taker))
      is_on_offer = village.open.any(it => it.giver == giver and it.taker == taker)
      if packages > 0 and not is_on_offer { suggested.push((ids[other], sign * packages)) }
    }
  }

  matches = client.send(Server.neighbors.matches())
  expect matches.map(it => (it.neighbor_id, it.terms.gain(:salmon))).sorted() == suggested.sorted()
}

fn compare_plan(village: Village, client: TestClient, ids: [Text], who: Int) {
  expect planning.plan(client.send(Server.plans.basis()), Choices { gives_away: true }).trades
    == as_trades(village.plan(who, gives_away: true), ids)
}

fn compare_contacts(village: Village, client: TestClient, who: Int) {
  var reachable = List<(Text, Text)>()
  for gift in village.given.filter(it => it.involves(who)) {
    other = if gift.giver == who { gift.taker } else { gift.giver }
    if village.today - gift.made_on < 30 and village.are_neighbors(who, other) {
      reachable.push((gift.id, "Ask for {Who.all[other].name} on channel 68"))
    }
  }

  expect client.send(Server.offers.list())
      .filter_map(it => it.partner_contact.map(contact => (it.id, contact)))
      .sorted()
    == reachable.sorted()
}

fn compare_handovers(village: Village, client: TestClient, who: Int) {
  expect to_hand_over(client)
    == village.made
      .filter(it => it.involves(who) and village.given.has(it))
      .map(it => it.id)
      .filter(id => not village.handed_over.has((who, id)))
}

fn compare_totals(village: Village, client: TestClient, who: Int) {
  expect client.send(Server.handovers.totals()) == [village.outstanding(who)].filter_map(it => it)
}

test "the server agrees with a plain model of a village" (steps: Steps) with scenarios {
  set_time_limit(2m)
  play(() => {
    var village = Village {
      houses: [
        House { named_for: :ann, packages: 20, harvest_day: 24 },
        House { named_for: :bo, packages: 3, harvest_day: 35 },
        House { named_for: :cy, packages: 9, harvest_day: 12 },
      ],
    }

    var clients = Who.all.map(who => household(who.name))
    ids = Who.all.map(who => household_id_of(clients[(Int(who) + 1) % 3], who.name))
    for who, house in village.houses {
      put_away(clients[who], :salmon, house.packages, 2, harvest_day: house.harvest_day)
    }

    // Each run begins with offers that compete for Ann's spares. It ends by trying to accept them
    // and to hand the first over, and then waiting 29 days and one more, by when no offer shows any
    // contact details.
    opening: List<Step> = [
      :offer(:ann, :bo, 7, false), :offer(:ann, :cy, 6, true), :offer(:cy, :bo, 5, false),
    ]
    closing = List<Step>.filled(3, :answer(:accept)) + [:mark(:ann, 1, true)]
    waiting: List<Step> = [:wait(9), :wait(9), :wait(9), :wait(2), :wait(1)]
    for step in opening + steps + closing + waiting {
      take_in_both(edit village, edit clients, ids, step)
      compare(village, clients, ids)
    }
  })
}

// Scenes run the real main on a simulated network, disk and clock.
import calls { Edit }
import server/scenarios { TestClient, move_clock }
import ../share/profile { Profile }
import ../share/terms { Terms }
import ./account { joined }  // so that stet eval has it
import ./answers
import ./freezer { lot }
import ./households { household }
import ./neighbors
import ./offers { id_of }
import ./stocks { count_of, entry_of, recount }

// Starts the server and runs a scene.
pub fn play(scene: fn()) {
  settings: [Str] = [
    "ADMIN_EMAIL=admin@example.com",
    "ADMIN_PASSWORD=a-password",
    "SMTP={scenarios.mail_relay_address("smtp")}",
    "MAIL_FROM=app@example.com",
    "SITE_URL=https://app.example",
  ]

  scenarios.run(main, settings: settings, scene)
}

// ## A plain model of a village

// Each household eats two salmon a week. The model is written from NOTES.md, and calls none of the
// server's code.
type Who = ann | bo | cy
type Few = Int where 1 <= it <= 9
type Answer = accept | decline | withdraw

type Step =
  | offer(giver: Who, taker: Who, packages: Few, is_asked_for: Bool)
  | answer(Answer)
  | recount(Who, Few)
  | move(Who)
  | wait(days: Few)

type Steps = List<Step> where it.size <= 12

data House { packages: Int, harvest_day: Int, is_in_nome: Bool = false }
data Gift { id: Text, giver: Int, taker: Int, packages: Int, is_asked_for: Bool, made_on: Int }
data Village { houses: List<House>, open: List<Gift> = [], today: Int = 0 }

// This is negative for a shortage.
fn Village.left_over(self, who: Int) -> Int {
  house = @houses[who]
  if @today >= house.harvest_day { return 0 }
  var packages = house.packages
  for _ in @today..house.harvest_day by 7 { packages -= 2 }
  packages
}

fn Village.are_neighbors(self, one: Int, other: Int) -> Bool {
  one != other and @houses[one].is_in_nome == @houses[other].is_in_nome
}

fn Village.can_give(self, gift: Gift) -> Bool {
  @are_neighbors(gift.giver, gift.taker) and gift.packages <= @left_over(gift.giver)
}

fn Village.pass_day(edit self) {
  @today += 1
  today = @today
  @open.retain(gift => today - gift.made_on < 14)
  for edit house in @houses {
    if (house.harvest_day - today) % 7 == 0 { house.packages = max(0, house.packages - 2) }
  }
}

fn Gift.proposer(self) -> Int {
  if @is_asked_for { @taker } else { @giver }
}

fn Gift.recipient(self) -> Int {
  if @is_asked_for { @giver } else { @taker }
}

fn propose_in_both(edit village: Village, clients: [TestClient], ids: [Text], gift: Gift) {
  salmon = lot(gift.packages, :salmon)
  deal = if gift.is_asked_for { Terms { gets: salmon } } else { Terms { gives: salmon } }
  proposing = Server.offers.propose(ids[gift.recipient()], deal, "")
  is_repeat = village.open.any(it => it.giver == gift.giver and it.taker == gift.taker)
  if village.can_give(gift) and not is_repeat {
    village.open.push(Gift { ..gift, id: clients[gift.proposer()].send(proposing) })
  } else {
    expect clients[gift.proposer()].send(proposing) fails e
      and e.kind
        == if village.are_neighbors(gift.giver, gift.taker) { :invalid } else { :not_found }
  }
}

// Answers the oldest open offer. If it can't be accepted, it goes to the back of the line.
fn answer_in_both(edit village: Village, clients: [TestClient], answer: Answer) {
  if village.open.is_empty() { return }
  gift = village.open.remove(0)
  recipient = clients[gift.recipient()]
  match answer {
    :decline => recipient.send(Server.answers.decline(gift.id))
    :withdraw => clients[gift.proposer()].send(Server.answers.withdraw(gift.id))
    :accept if village.can_give(gift) => {
      recipient.send(Server.answers.accept(gift.id))
      village.houses[gift.giver].packages -= gift.packages
      village.houses[gift.taker].packages += gift.packages
    }
    :accept => {
      expect recipient.send(Server.answers.accept(gift.id)) fails e and e.kind is :invalid
      village.open.push(gift)
    }
  }
}

fn take_in_both(edit village: Village, clients: [TestClient], ids: [Text], step: Step) {
  match step {
    :offer(giver, taker, packages, is_asked_for) => {
      gift = Gift {
        id: "",
        giver: Int(giver),
        taker: Int(taker),
        packages,
        is_asked_for,
        made_on: village.today,
      }

      propose_in_both(edit village, clients, ids, gift)
    }
    :answer(answer) => answer_in_both(edit village, clients, answer)
    :recount(who, few) => if village.today < village.houses[Int(who)].harvest_day {
      recount(clients[Int(who)], :salmon, few * 3)
      village.houses[Int(who)].packages = few * 3
    }
    :move(who) => {
      edit house = village.houses[Int(who)]
      house.is_in_nome = not house.is_in_nome
      was = clients[Int(who)].send(Server.households.mine())
      moved = Profile { ..was, community: if house.is_in_nome { "Nome" } else { "Bethel" } }
      _ = clients[Int(who)].send(Server.households.update(Edit.of(was, moved)))
    }
    // Everyone would be signed out after 30 days.
    :wait(days) => if village.today + days < 30 {
      move_clock(24h * days)
      for _ in 0..days { village.pass_day() }
    }
  }
}

fn compare(village: Village, clients: [TestClient], ids: [Text]) {
  for who, client in clients {
    expect count_of(client, :salmon) == village.houses[who].packages

    nearby = [0, 1, 2].filter(other => village.are_neighbors(who, other))
    expect client.send(Server.neighbors.list())
        .map(it => (it.id, it.listing.spare(:salmon) - it.listing.shortage(:salmon)))
      == nearby.map(other => (ids[other], village.left_over(other)))

    var suggested = List<(Text, Int)>()
    for other in nearby {
      for (giver, taker, sign) in [(who, other, -1), (other, who, 1)] {
        packages = min(village.left_over(giver), -village.left_over(taker))
        is_on_offer = village.open.any(it => it.giver == giver and it.taker == taker)
        if packages > 0 and not is_on_offer { suggested.push((ids[other], sign * packages)) }
      }
    }

    matches = client.send(Server.neighbors.matches())
    expect matches.map(it => (it.neighbor_id, it.terms.gain(:salmon))).sorted()
      == suggested.sorted()
  }
}

test "the server agrees with a plain model of a village" (steps: Steps) with scenarios {
  set_time_limit(2m)
  play(() => {
    var village = Village {
      houses: [
        House { packages: 20, harvest_day: 24 },
        House { packages: 3, harvest_day: 35 },
        House { packages: 9, harvest_day: 12 },
      ],
    }

    clients = Who.all.map(who => household(who.name))
    ids = Who.all.map(who => id_of(clients[(Int(who) + 1) % 3], who.name))
    for who, house in village.houses {
      clients[who].send(Server.stocks.add(:salmon, entry_of(house.packages, 2, house.harvest_day)))
    }

    // Each run begins with offers that compete for Ann's spares, and ends by trying to accept them.
    opening: List<Step> = [
      :offer(:ann, :bo, 7, false), :offer(:ann, :cy, 6, true), :offer(:cy, :bo, 5, false),
    ]
    closing: List<Step> = List.filled(3, :answer(:accept))
    for step in opening + steps + closing {
      take_in_both(edit village, clients, ids, step)
      compare(village, clients, ids)
    }
  })
}

import tasks
import server/scenarios { TestClient, checkpoint, move_clock }
import ../share/foods { Food }
import ../share/helpers { in_words, lot }
import ../share/terms { Terms }
import ./answers
import ./helpers/fixtures { bethel, fill_all, four_households, only_blueberries }
import ./helpers/freezers { counts_of, fill, put_away, recount }
import ./helpers/homes { change_details, household, household_id_of, housemate_of }
import ./helpers/mailboxes { mails_since }
import ./helpers/sent_plans { make_and_withdraw, offers_of, plan_shown_to }
import ./helpers/trades { offer_to }
import ./main { play }

with scenarios

const first_plan: List<Text> = [
  "Bo: 12 salmon for 12 moose",
  "Bo: 8 salmon for 8 blueberries",
  "Cy: 3 salmon for 3 moose",
  "Di: ask 5 blueberries",
]

const plan_without_bo: List<Text> = ["Cy: 3 salmon for 3 moose", "Di: ask 13 blueberries"]

fn plan_of(client: TestClient, choices: Choices = Choices {}) -> List<Text> {
  start = client.send(Server.plans.basis())
  planning.plan(start, choices).trades.map(trade => {
    neighbor = start.neighbors.first_where(it => it.id == trade.neighbor_id) else never
    "{neighbor.name.replace("'s house", "")}: {in_words(trade.terms)}"
  })
}

// For a shortage, that's what offers bring, what the plan brings, what's missing and the weeks.
fn figures_of(client: TestClient, choices: Choices = Choices {}) -> List<Text> {
  start = client.send(Server.plans.basis())
  trades = planning.plan(start, choices).trades
  needs: List<Text> = start.needs(trades).map(it => {
    "{it.food.name} +{it.from_offers} +{it.from_plan} -{it.missing}, {it.weeks_now} to {it.weeks_after}"
  })

  needs + start.spares_left(trades).map(((food, left)) => "{left} {food.name} left")
}

fn choosing(asker: TestClient, name: Str, is_in: Bool) -> Choices {
  var choices = Choices {}
  choices.is_in[household_id_of(asker, name)] = is_in
  choices
}

test "a plan swaps, then asks, and gives away what's left only if we say so" {
  play(() => {
    ann = bethel().0
    needs: List<Text> = ["moose +0 +15 -2, 3 to 18", "blueberries +0 +13 -0, 7 to 20"]
    expect plan_of(ann) == first_plan and figures_of(ann) == needs + ["7 salmon left"]

    generous = Choices { gives_away: true }
    expect plan_of(ann, choices: generous) == first_plan + ["Cy: give 7 salmon"]
    expect figures_of(ann, choices: generous) == needs + ["0 salmon left"]
  })
}

test "a plan is worked out again without a neighbor who is left out" {
  play(() => {
    ann = bethel().0
    choices = choosing(ann, "Bo", is_in: false)
    expect plan_of(ann, choices: choices) == plan_without_bo
    expect figures_of(ann, choices: choices)
      == ["moose +0 +3 -14, 3 to 6", "blueberries +0 +13 -0, 7 to 20", "27 salmon left"]
  })
}

test "a neighbor who declined starts left out, until 336 hours after the offer was sent" {
  play(() => {
    (ann, bo, cy, di) = four_households()
    fill(ann, [(:cod, 21)])
    id = offer_to(ann, "Bo", Terms { gives: lot(1, :cod) })
    move_clock(300h)
    bo.send(Server.answers.decline(id))
    move_clock(35h)
    fill_all((ann, bo, cy, di), today: 14)
    expect plan_of(ann) == plan_without_bo
    expect plan_of(ann, choices: choosing(ann, "Bo", is_in: true)) == first_plan
    move_clock(1h)
    expect plan_of(ann) == first_plan
  })
}

test "nobody is left out for an offer that we declined, or that was withdrawn or has expired" {
  play(() => {
    (ann, bo, cy, di) = four_households()
    fill(di, [(:cod, 21)])
    _ = offer_to(di, "Ann", Terms { gives: lot(1, :cod) })
    move_clock(336h)
    fill_all((ann, bo, cy, di), today: 14)
    ann.send(Server.answers.decline(offer_to(bo, "Ann", Terms { gives: lot(1, :moose) })))
    ann.send(Server.answers.withdraw(offer_to(ann, "Cy", Terms { gets: lot(1, :moose) })))
    expect plan_of(ann) == first_plan
  })
}

test "an offer counts only while it can go ahead, and its neighbor is left out either way" {
  play(() => {
    (ann, _, _, di) = bethel()
    _ = offer_to(di, "Ann", Terms { gives: lot(9, :blueberries) })
    expect plan_of(ann) == [first_plan[0], "Bo: 4 salmon for 4 blueberries", first_plan[2]]
    expect figures_of(ann)[1] == "blueberries +9 +4 -0, 7 to 20"

    recount(di, :blueberries, 28)
    choices = if each(false, true) { choosing(ann, "Di", is_in: true) } else { Choices {} }
    expect plan_of(ann, choices: choices) == first_plan[..3] + ["Bo: ask 2 blueberries"]
    expect figures_of(ann, choices: choices)[1] == "blueberries +0 +10 -3, 7 to 17"
  })
}

test "an offer from a household that has moved away isn't counted" {
  play(() => {
    (ann, _, _, di) = bethel()
    _ = offer_to(di, "Ann", Terms { gives: lot(9, :blueberries) })
    change_details(di, community: "Nome")
    expect figures_of(ann)[1] == "blueberries +0 +10 -3, 7 to 17"
  })
}

test "offers for more than we can spare, or are short of, leave zero" {
  play(() => {
    (ann, _, cy, di) = bethel()
    for asker in [cy, di] { _ = offer_to(asker, "Ann", Terms { gets: lot(25, :salmon) }) }
    expect plan_of(ann) == ["Bo: ask 12 moose", "Bo: ask 10 blueberries"]
    expect figures_of(ann)[2] == "0 salmon left"

    _ = offer_to(di, "Ann", Terms { gives: lot(28, :blueberries) })
    expect plan_of(ann) == ["Bo: ask 12 moose"]
    expect figures_of(ann)[1] == "blueberries +28 +0 -0, 7 to 35"
  })
}

test "an offer between two neighbors changes nothing in our plan" {
  play(() => {
    (ann, _, cy, _) = bethel()
    before = ann.send(Server.plans.basis())
    _ = offer_to(cy, "Di", Terms { gets: lot(28, :blueberries) })
    expect plan_of(ann) == first_plan and ann.send(Server.plans.basis()) == before
  })
}

test "of those who have the most to spare, we ask the household that was started first" {
  play(() => {
    expect plan_of(only_blueberries()) == ["Cy: ask 6 blueberries"]
  })
}

test "the weeks are the full ones that a food fills, at the rate that it's eaten" {
  play(() => {
    ann = household("Ann")
    _ = household("Bo", foods: [(:moose, 24)])
    put_away(ann, :moose, 9, 2.5, harvest_day: 140)
    put_away(ann, :cod, 20, 1, harvest_day: 140)
    move_clock(24h * 7)
    expect figures_of(ann) == ["moose +0 +4 -37, 2 to 4"]
  })
}

// ## Sending

test "each trade becomes an offer with the note and a mail, and they can be accepted in any order" {
  order = each([0, 1, 2, 3], [3, 2, 1, 0], [1, 3, 0, 2], [2, 0, 3, 1])
  play(() => {
    (ann, bo, cy, di) = bethel()
    everyone = [ann, bo, cy, di]
    (freezers, since) = (everyone.map(it => it.send(Server.stocks.outlook())), checkpoint())
    ids = ann.send(Server.plans.send(Choices {}, plan_shown_to(ann), "Saturday?"))

    expect offers_of(ann) == first_plan and mails_since(since) == [0, 2, 1, 1]
    expect offers_of(bo) == ["Ann: 12 moose for 12 salmon", "Ann: 8 blueberries for 8 salmon"]
    expect offers_of(cy) == ["Ann: 3 moose for 3 salmon"]
    expect offers_of(di) == ["Ann: give 5 blueberries"]
    expect everyone.flat_map(it => it.send(Server.offers.list())).all(it => it.note == "Saturday?")
    expect everyone.map(it => it.send(Server.stocks.outlook())) == freezers
    expect plan_of(ann).is_empty()
    expect figures_of(ann)
      == ["moose +15 +0 -2, 3 to 18", "blueberries +13 +0 -0, 7 to 20", "7 salmon left"]

    for i in order {
      everyone[[1, 1, 2, 3][i]].send(Server.answers.accept(ids[i]))
    }

    expect counts_of([ann], [:salmon, :moose, :blueberries]) == [27, 18, 20]
  })
}

test "each of a plan's offers is answered or withdrawn by itself" {
  play(() => {
    (ann, bo, _, _) = bethel()
    ids = ann.send(Server.plans.send(Choices {}, plan_shown_to(ann), ""))
    bo.send(Server.answers.decline(ids[0]))
    bo.send(Server.answers.accept(ids[1]))
    ann.send(Server.answers.withdraw(ids[2]))
    expect ids.map(id => ann.send(Server.offers.one(id)).stage)
      == [:declined, :accepted, :withdrawn, :theirs_to_answer]
  })
}

test "nothing is sent once the trades have changed, but a recount that leaves them is harmless" {
  play(() => {
    (ann, _, cy, di) = bethel()
    (sending, since) = (Server.plans.send(Choices {}, plan_shown_to(ann), ""), checkpoint())
    recount(cy, :moose, 22)
    expect ann.send(sending) fails e and e.message == "Your plan has changed, so nothing was sent."
    expect offers_of(ann).is_empty() and mails_since(since) == [0, 0, 0, 0]
    expect plan_of(ann)[2] == "Cy: 2 salmon for 2 moose"

    recount(cy, :moose, 23)
    recount(di, :blueberries, 47)
    change_details(di, name: "Dee's house")
    _ = ann.send(sending)
    expect offers_of(ann) == first_plan[..3] + ["Dee: ask 5 blueberries"]
  })
}

test "only the whole plan that our choices give can be sent, and never an empty one" {
  play(() => {
    (ann, _, _, di) = bethel()
    (trades, without_bo) = (plan_shown_to(ann).value, choosing(ann, "Bo", is_in: false))
    for (choices, forged) in [
      (Choices {}, trades[..3].list()),
      (Choices {}, trades.reversed()),
      (Choices {}, List<Trade>()),
      (Choices { gives_away: true }, copy trades),
      (copy without_bo, copy trades),
    ] {
      expect ann.send(Server.plans.send(choices, Seen.of(forged), "")) fails e
        and e.code == "changed_elsewhere"
    }

    expect di.send(Server.plans.send(Choices {}, plan_shown_to(di), "")) fails e
      and e.message == "There are no trades in your plan."
    _ = ann.send(Server.plans.send(without_bo, plan_shown_to(ann, choices: without_bo), ""))
    expect offers_of(ann) == plan_without_bo
  })
}

test "two housemates send one plan at the same moment, and its offers are made once" {
  set_time_limit(2m)
  play(() => {
    ann = bethel().0
    al = housemate_of(ann, "Al")
    (sending, since) = (Server.plans.send(Choices {}, plan_shown_to(ann), ""), checkpoint())
    racing = [ann.new_call(sending), al.new_call(sending)]
    simulate(only: [], () => {
      expect tasks.map(racing, call => call.send().status() == 200).count(worked => worked) == 1
    })

    expect offers_of(ann) == first_plan and mails_since(since) == [0, 2, 1, 1]
  })
}

test "a crash or a failing disk never leaves part of a plan, or sends it twice" {
  set_time_limit(5m)
  play(() => {
    ann = bethel().0
    sending = Server.plans.send(Choices {}, plan_shown_to(ann), "")
    same_call = ann.with_header("idempotency-key", "first-try")
    _ = simulate(() => same_call.post_call(sending))
    expect offers_of(ann).is_empty() or offers_of(ann) == first_plan
    _ = same_call.send(sending)
    expect offers_of(ann) == first_plan
  })
}

test "a plan stops at the day's limit, and its offers count toward it" {
  play(() => {
    (ann, _, cy, _) = bethel()
    make_and_withdraw(ann, 18)
    cy.send(Server.answers.withdraw(offer_to(cy, "Ann", Terms { gets: lot(1, :salmon) })))
    expect plan_of(ann) == first_plan[..2]
    expect figures_of(ann)[..2] == ["moose +0 +12 -5, 3 to 15", "blueberries +0 +8 -5, 7 to 15"]

    _ = ann.send(Server.plans.send(Choices {}, plan_shown_to(ann), ""))
    expect offer_to(ann, "Di", Terms { gets: lot(1, :blueberries) }) fails e
      and e.message == "You've made 20 offers in a day. Try again tomorrow."
    expect plan_of(ann).is_empty()
    move_clock(24h)
    expect plan_of(ann) == first_plan[2..]
  })
}

test "the longest plan is sent whole, and its trades leave nobody short of what they gave" {
  play(() => {
    (ann, bo, cy, _) = four_households()
    for i, food in Food.all {
      is_anns = i % 2 == 0
      fill(ann, [(food, if is_anns { 9_999 - i } else { 0 })])
      for neighbor in [bo, cy] {
        fill(neighbor, [(food, if is_anns { i % 7 } else { 21 + i })])
      }
    }

    sent = ann.send(Server.plans.send(Choices {}, plan_shown_to(ann), "a".repeat(500)))
    expect sent.size == 20
    for client in [bo, cy] {
      was = client.send(Server.stocks.outlook()).listing
      for offer in client.send(Server.offers.list()) {
        client.send(Server.answers.accept(offer.id))
      }

      after = client.send(Server.stocks.outlook()).listing
      expect after.shortages.all(it => it.packages <= was.shortage(it.food))
      expect after.spares.all(it => it.packages <= was.spare(it.food))
    }

    expect ann.send(Server.offers.list()).all(it => it.stage == :accepted)
    expect ann.send(Server.stocks.outlook()).listing.spares.size == 14
  })
}

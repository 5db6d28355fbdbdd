import calls { Edit }
import tasks
import test_tabs { BrowserTab, css }
import server/scenarios { TestClient, anonymous, becomes_true, kill, move_clock, start, wait }
import ../share/foods { Food }
import ../share/helpers { lot }
import ../share/stock { Hundredths }
import ../share/terms { Terms }
import ./helpers/accounts { signed_in }
import ./helpers/fixtures { ann_and_bo }
import ./helpers/freezers { count_of, counts_of, entry_of, put_away, recount }
import ./helpers/homes { household }
import ./helpers/trades { offer_to, salmon_for_berries, trade }
import ./main { play }
import ./stocks

with scenarios

test "accepting changes both freezers once, and tells each how to reach the other" {
  play(() => {
    (ann, bo) = ann_and_bo()
    id = trade(ann, bo, salmon_for_berries(8, 6))
    kill()
    start([])
    expect bo.send(Server.answers.accept(id)) fails e
      and e.message == "This offer has already been accepted."
    expect ann.send(Server.answers.withdraw(id)) fails e and e.message.contains("already")
    expect counts_of([ann, bo], [:salmon, :blueberries]) == [22, 10, 10, 31]
    expect ann.send(Server.offers.one(id)).partner_contact == "Ask for Bo on channel 68"
    expect bo.send(Server.offers.one(id)).partner_contact == "Ask for Ann on channel 68"
  })
}

test "accepting rechecks both freezers, and changes neither if one would be left short" {
  play(() => {
    (ann, bo) = ann_and_bo()
    accepting = Server.answers.accept(offer_to(ann, "Bo", salmon_for_berries(8, 6)))
    recount(ann, :salmon, 27)
    expect bo.send(accepting) fails e
      and e.message
        == "Ann's house can spare only 7 packages of salmon. Neither freezer was changed."

    recount(ann, :salmon, 28)
    recount(bo, :blueberries, 35)
    expect bo.send(accepting) fails e and e.message.starts_with("You can spare only 5 packages")
    expect counts_of([ann, bo], [:salmon, :blueberries]) == [28, 4, 2, 35]

    recount(bo, :blueberries, 36)
    bo.send(accepting)
    expect counts_of([ann, bo], [:salmon, :blueberries]) == [20, 10, 10, 30]
  })
}

test "an offer can't be accepted once the giver's harvest date has come, or after 14 days" {
  play(() => {
    (ann, bo) = ann_and_bo()
    put_away(ann, :moose, 50, 1, harvest_day: 13)
    moose = offer_to(ann, "Bo", Terms { gives: lot(2, :moose) })
    salmon = offer_to(ann, "Bo", Terms { gives: lot(2, :salmon) })
    for (days, id, reason) in [(13, moose, "can't spare any moose"), (1, salmon, "has expired")] {
      kill()
      wait(24h * days)
      start([])
      expect signed_in("Bo").send(Server.answers.accept(id)) fails e and e.message.contains(reason)
    }

    expect bo.send(Server.offers.list()).all(it => it.stage == :expired)
  })
}

test "only the recipient accepts or declines, and only the proposer withdraws" {
  play(() => {
    ((ann, bo), cy) = (ann_and_bo(), household("Cy"))
    id = offer_to(ann, "Bo", salmon_for_berries(8, 6))
    expect ann.send(Server.answers.accept(id)) fails e and e.kind is :forbidden
    expect ann.send(Server.answers.decline(id)) fails e and e.kind is :forbidden
    expect bo.send(Server.answers.withdraw(id)) fails e and e.kind is :forbidden
    for call in [
      Server.answers.accept(id),
      Server.answers.decline(id),
      Server.answers.withdraw(id),
    ] {
      expect cy.send(call) fails e and e.kind is :not_found
      expect signed_in("admin").send(call) fails e and e.kind is :forbidden
      expect anonymous().send(call) fails e and e.kind is :signed_out
    }
  })
}

test "an offer that was declined or withdrawn moves nothing" {
  play(() => {
    (ann, bo) = ann_and_bo()
    declined = offer_to(ann, "Bo", salmon_for_berries(8, 6))
    bo.send(Server.answers.decline(declined))
    withdrawn = offer_to(ann, "Bo", salmon_for_berries(8, 6))
    ann.send(Server.answers.withdraw(withdrawn))
    expect bo.send(Server.answers.accept(declined)) fails e and e.message.contains("been declined")
    expect bo.send(Server.answers.accept(withdrawn)) fails e
      and e.message.contains("been withdrawn")
    expect counts_of([ann, bo], [:salmon, :blueberries]) == [30, 4, 2, 37]
  })
}

test "a count that was typed before a trade can't undo it" {
  play(() => {
    (ann, bo) = ann_and_bo()
    _ = trade(ann, bo, salmon_for_berries(8, 6))
    late = Server.stocks.update(:salmon, Edit.of(entry_of(30, 2), entry_of(30, 1)))
    expect ann.send(late) fails e and e.code == "changed_elsewhere"
  })
}

test "four neighbors accept the same ten spares at once, and only two get their four" {
  play(() => {
    ann = household("Ann")
    put_away(ann, :salmon, 30, 2)
    names = ["Bo", "Cy", "Di", "Ed"]
    takers = names.map(name => household(name))
    ids = names.map(name => offer_to(ann, name, Terms { gives: lot(4, :salmon) }))
    simulate(only: [], () => {
      replies = tasks.map_index(ids.size, i => takers[i].post_call(Server.answers.accept(ids[i])))
      expect replies.count(reply => reply.status() == 200) == 2
    })

    expect count_of(ann, :salmon) == 22
    expect takers.sum(it => it.send(Server.stocks.outlook()).forecasts.sum(f => f.entry.packages))
      == 8
  })
}

test "an acceptance races a withdrawal or a recount, and just one of them works" {
  set_time_limit(2m)
  is_recount = each(false, true)
  play(() => {
    (ann, bo) = ann_and_bo()
    id = offer_to(ann, "Bo", salmon_for_berries(8, 6))
    anns_call = if is_recount {
      ann.new_call(Server.stocks.update(:salmon, Edit.of(entry_of(30, 2), entry_of(20, 2))))
    } else {
      ann.new_call(Server.answers.withdraw(id))
    }

    racing = [anns_call, bo.new_call(Server.answers.accept(id))]
    var worked = List<Bool>()
    simulate(only: [], () => {
      worked = tasks.map(racing, call => call.send().status() == 200)
    })

    expect worked[0] != worked[1]
    untraded = [if is_recount { 20 } else { 30 }, 4, 2, 37]
    expect counts_of([ann, bo], [:salmon, :blueberries])
      == if worked[1] { [22, 10, 10, 31] } else { untraded }
  })
}

test "a crash or a failing disk never leaves half of a swap, or makes it twice" {
  set_time_limit(5m)
  play(() => {
    (ann, bo) = ann_and_bo()
    accepting = Server.answers.accept(offer_to(ann, "Bo", salmon_for_berries(3, 2)))
    same_call = bo.with_header("idempotency-key", "first-try")
    _ = simulate(() => same_call.post_call(accepting))
    expect counts_of([ann, bo], [:salmon, :blueberries]) is [30, 4, 2, 37] | [27, 6, 5, 35]
    same_call.send(accepting)
    expect counts_of([ann, bo], [:salmon, :blueberries]) == [27, 6, 5, 35]
  })
}

// ## Through the page

test "Bo accepts a swap, and both see how many weeks their food now lasts" with test_tabs {
  play(() => {
    (ann, bo) = ann_and_bo()
    id = offer_to(ann, "Bo", salmon_for_berries(5, 6), note: "Caught in July")
    (hers, his) = (ann.open_tab("/offers"), bo.open_tab("/offers"))
    expect his.texts(css(".count")) == ["1"] and hers.count(css(".count")) == 0
    expect his.is_visible("“Caught in July”") and not hers.is_visible("Accept")
    expect his.texts(css(".lot")) == ["Blueberries × 6", "Salmon × 5"]
    expect his.texts(css(".lasts")) == ["Lasts 12 → 10 weeks", "Lasts 2 → 7 weeks"]
    expect his.texts(css(".status")) == ["Enough until the harvest", "3 short before the harvest"]

    his.click("Accept")
    expect his.address() == "/offers/{id}" and his.count(css(".count")) == 0
    expect his.texts(css(".lasts")) == ["Now lasts 10 weeks", "Now lasts 7 weeks"]
    expect becomes_true(5s, () => hers.is_visible("Accepted"))
    expect hers.texts(css(".direction")) == ["You give", "You get"]
    expect hers.texts(css(".lasts")) == ["Now lasts 12 weeks", "Now lasts 10 weeks"]
    expect hers.texts(css(".status")) == ["Enough until the harvest", "Enough until the harvest"]
    expect hers.has_text(css("main"), "Ask for Bo on channel 68")
  })
}

type Few = Int where 0 <= it <= 40
type Quarters = Int where 0 <= it <= 12
type DaysOpen = Int where 0 <= it <= 13

// One household's part in a swap. It has plenty of the food that it gives, and anything of the
// other.
data Side { given: Few, kept: Few, has: Few, quarters_a_week: Quarters, harvest_day: Few }

fn household_for(name: Str, side: Side, gives: Food, gets: Food) -> TestClient {
  (client, per_week) = (household(name), Hundredths.units(side.quarters_a_week * 25))
  plenty = side.given + 1 + side.kept + side.quarters_a_week * 2
  put_away(client, gives, plenty, per_week, harvest_day: 56 - side.harvest_day)
  put_away(client, gets, side.has, per_week, harvest_day: side.harvest_day + 1)
  client
}

// What a card says of the food after the trade, whether it "Lasts 2 → 7 weeks" or "Now lasts" that.
fn outcome_on(tab: BrowserTab) -> List<Text> {
  tab.texts(css(".lasts, .status"))
    .map(line => Text((line.cut_text("→ ").1 else line).replace("Now lasts ", "")))
}

test "each household's preview is what it sees after acceptance" (
  anns: Side,
  bos: Side,
  days: DaysOpen,
) with test_tabs {
  set_time_limit(2m)
  play(() => {
    ann = household_for("Ann", anns, gives: :salmon, gets: :blueberries)
    bo = household_for("Bo", bos, gives: :blueberries, gets: :salmon)
    id = offer_to(ann, "Bo", salmon_for_berries(anns.given + 1, bos.given + 1))
    move_clock(24h * days)
    (hers, his) = (ann.open_tab("/offers/{id}"), bo.open_tab("/offers/{id}"))
    previews = [outcome_on(hers), outcome_on(his)]
    expect previews.map(lines => Int(lines.size))
      == [anns, bos].map(side => if side.quarters_a_week == 0 { 2 } else { 4 })

    his.click("Accept")
    expect becomes_true(5s, () => hers.is_visible("Accepted") and his.is_visible("Accepted"))
    expect [outcome_on(hers), outcome_on(his)] == previews
  })
}

test "a food that a household doesn't list has no preview, and then asks for an update"
    with test_tabs {
  play(() => {
    ((ann, _), cy) = (ann_and_bo(), household("Cy"))
    tab = cy.open_tab("/offers/{offer_to(ann, "Cy", Terms { gives: lot(3, :salmon) })}")
    expect outcome_on(tab).is_empty()
    tab.click("Accept")
    expect outcome_on(tab) == ["Update it in your freezer"] and count_of(cy, :salmon) == 3
  })
}

test "a gift says who offered it or asked for it, and can be declined or withdrawn" with test_tabs {
  play(() => {
    (ann, bo) = ann_and_bo()
    _ = offer_to(ann, "Bo", Terms { gives: lot(1, :salmon) })
    put_away(ann, :moose, 20, 1)
    _ = offer_to(bo, "Ann", Terms { gets: lot(1, :moose) })
    expect bo.open_tab("/offers").texts(css("h3"))
      == ["Ann's house offered you a gift", "You asked Ann's house for a gift"]
    tab = ann.open_tab("/offers")
    expect tab.texts(css("h3"))
      == ["Bo's house asked you for a gift", "You offered Bo's house a gift"]
    tab.click("Decline")
    tab.click("Withdraw")
    expect tab.texts(css("article .badge")) == ["Declined", "Withdrawn"]
    expect tab.count(css(".lasts")) == 0
  })
}

test "someone whose Accept is overtaken by a recount is told why nothing moved" with test_tabs {
  play(() => {
    (ann, bo) = ann_and_bo()
    tab = bo.open_tab("/offers/{offer_to(ann, "Bo", salmon_for_berries(8, 6))}")
    tab.set_network(:late_request(2s))
    tab.click("Accept")
    recount(ann, :salmon, 20)
    refusal = "Ann's house can't spare any salmon. Neither freezer was changed."
    expect becomes_true(10s, () => tab.is_visible(refusal))
    expect tab.is_disabled("Accept")
      and counts_of([ann, bo], [:salmon, :blueberries]) == [20, 4, 2, 37]
  })
}

test "a swap is made once, whatever the network does" with test_tabs {
  play(() => {
    (ann, bo) = ann_and_bo()
    tab = bo.open_tab("/offers/{offer_to(ann, "Bo", salmon_for_berries(3, 2))}")
    tab.set_network(each(:lost_request(1), :lost_reply(1), :repeat(5s)))
    tab.click("Accept")
    wait(45s)
    expect tab.is_visible("Accepted")
      and counts_of([ann, bo], [:salmon, :blueberries]) == [27, 6, 5, 35]
  })
}

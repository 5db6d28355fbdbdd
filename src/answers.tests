import calls { Edit }
import tasks
import server/scenarios { anonymous, kill, start, wait }
import ../share/helpers { lot }
import ../share/terms { Terms }
import ./helpers/accounts { signed_in }
import ./helpers/fixtures { ann_and_bo }
import ./helpers/freezers { count_of, counts_of, entry_of, put_away, recount }
import ./helpers/homes { household }
import ./helpers/trades { offer_to, salmon_for_berries, trade }
import ./main { play }
import ./stocks

with scenarios

test "accepting changes both freezers once, and tells each how to reach the other" {
  play(() => {
    (ann, bo) = ann_and_bo()
    id = trade(ann, bo, salmon_for_berries(8, 6))
    kill()
    start([])
    expect bo.send(Server.answers.accept(id)) fails e
      and e.message == "This offer has already been accepted."
    expect ann.send(Server.answers.withdraw(id)) fails e and e.message.contains("already")
    expect counts_of([ann, bo], [:salmon, :blueberries]) == [22, 10, 10, 31]
    expect ann.send(Server.offers.one(id)).partner_contact == "Ask for Bo on channel 68"
    expect bo.send(Server.offers.one(id)).partner_contact == "Ask for Ann on channel 68"
  })
}

test "accepting rechecks both freezers, and changes neither if one would be left short" {
  play(() => {
    (ann, bo) = ann_and_bo()
    accepting = Server.answers.accept(offer_to(ann, "Bo", salmon_for_berries(8, 6)))
    recount(ann, :salmon, 27)
    expect bo.send(accepting) fails e
      and e.message
        == "Ann's house can spare only 7 packages of salmon. Neither freezer was changed."

    recount(ann, :salmon, 28)
    recount(bo, :blueberries, 35)
    expect bo.send(accepting) fails e and e.message.starts_with("You can spare only 5 packages")
    expect counts_of([ann, bo], [:salmon, :blueberries]) == [28, 4, 2, 35]

    recount(bo, :blueberries, 36)
    bo.send(accepting)
    expect counts_of([ann, bo], [:salmon, :blueberries]) == [20, 10, 10, 30]
  })
}

test "an offer can't be accepted once the giver's harvest date has come, or after 14 days" {
  play(() => {
    (ann, bo) = ann_and_bo()
    put_away(ann, :moose, 50, 1, harvest_day: 13)
    moose = offer_to(ann, "Bo", Terms { gives: lot(2, :moose) })
    salmon = offer_to(ann, "Bo", Terms { gives: lot(2, :salmon) })
    for (days, id, reason) in [(13, moose, "can't spare any moose"), (1, salmon, "has expired")] {
      kill()
      wait(24h * days)
      start([])
      expect signed_in("Bo").send(Server.answers.accept(id)) fails e and e.message.contains(reason)
    }

    expect bo.send(Server.offers.list()).all(it => it.stage == :expired)
  })
}

test "only the recipient accepts or declines, and only the proposer withdraws" {
  play(() => {
    ((ann, bo), cy) = (ann_and_bo(), household("Cy"))
    id = offer_to(ann, "Bo", salmon_for_berries(8, 6))
    expect ann.send(Server.answers.accept(id)) fails e and e.kind is :forbidden
    expect ann.send(Server.answers.decline(id)) fails e and e.kind is :forbidden
    expect bo.send(Server.answers.withdraw(id)) fails e and e.kind is :forbidden
    for call in [
      Server.answers.accept(id),
      Server.answers.decline(id),
      Server.answers.withdraw(id),
    ] {
      expect cy.send(call) fails e and e.kind is :not_found
      expect signed_in("admin").send(call) fails e and e.kind is :forbidden
      expect anonymous().send(call) fails e and e.kind is :signed_out
    }
  })
}

test "an offer that was declined or withdrawn moves nothing" {
  play(() => {
    (ann, bo) = ann_and_bo()
    declined = offer_to(ann, "Bo", salmon_for_berries(8, 6))
    bo.send(Server.answers.decline(declined))
    withdrawn = offer_to(ann, "Bo", salmon_for_berries(8, 6))
    ann.send(Server.answers.withdraw(withdrawn))
    expect bo.send(Server.answers.accept(declined)) fails e and e.message.contains("been declined")
    expect bo.send(Server.answers.accept(withdrawn)) fails e
      and e.message.contains("been withdrawn")
    expect counts_of([ann, bo], [:salmon, :blueberries]) == [30, 4, 2, 37]
  })
}

test "a count that was typed before a trade can't undo it" {
  play(() => {
    (ann, bo) = ann_and_bo()
    _ = trade(ann, bo, salmon_for_berries(8, 6))
    late = Server.stocks.update(:salmon, Edit.of(entry_of(30, 2), entry_of(30, 1)))
    expect ann.send(late) fails e and e.code == "changed_elsewhere"
  })
}

test "four neighbors accept the same ten spares at once, and only two get their four" {
  play(() => {
    ann = household("Ann")
    put_away(ann, :salmon, 30, 2)
    names = ["Bo", "Cy", "Di", "Ed"]
    takers = names.map(name => household(name))
    ids = names.map(name => offer_to(ann, name, Terms { gives: lot(4, :salmon) }))
    simulate(only: [], () => {
      replies = tasks.map_index(ids.size, i => takers[i].post_call(Server.answers.accept(ids[i])))
      expect replies.count(reply => reply.status() == 200) == 2
    })

    expect count_of(ann, :salmon) == 22
    expect takers.sum(it => it.send(Server.stocks.outlook()).forecasts.sum(f => f.entry.packages))
      == 8
  })
}

test "an acceptance races a withdrawal or a recount, and just one of them works" {
  set_time_limit(2m)
  is_recount = each(false, true)
  play(() => {
    (ann, bo) = ann_and_bo()
    id = offer_to(ann, "Bo", salmon_for_berries(8, 6))
    anns_call = if is_recount {
      ann.new_call(Server.stocks.update(:salmon, Edit.of(entry_of(30, 2), entry_of(20, 2))))
    } else {
      ann.new_call(Server.answers.withdraw(id))
    }

    racing = [anns_call, bo.new_call(Server.answers.accept(id))]
    var worked = List<Bool>()
    simulate(only: [], () => {
      worked = tasks.map(racing, call => call.send().status() == 200)
    })

    expect worked[0] != worked[1]
    untraded = [if is_recount { 20 } else { 30 }, 4, 2, 37]
    expect counts_of([ann, bo], [:salmon, :blueberries])
      == if worked[1] { [22, 10, 10, 31] } else { untraded }
  })
}

test "a crash or a failing disk never leaves half of a swap, or makes it twice" {
  set_time_limit(5m)
  play(() => {
    (ann, bo) = ann_and_bo()
    accepting = Server.answers.accept(offer_to(ann, "Bo", salmon_for_berries(3, 2)))
    same_call = bo.with_header("idempotency-key", "first-try")
    _ = simulate(() => same_call.post_call(accepting))
    expect counts_of([ann, bo], [:salmon, :blueberries]) is [30, 4, 2, 37] | [27, 6, 5, 35]
    same_call.send(accepting)
    expect counts_of([ann, bo], [:salmon, :blueberries]) == [27, 6, 5, 35]
  })
}

import server/scenarios { anonymous, kill, move_clock, start, wait }
import ../share/helpers { day, lot }
import ../share/terms { Terms }
import ./helpers/accounts { joined }
import ./helpers/fixtures { accepted_swap }
import ./helpers/freezers { count_of, entry_of, forecast_of, outstanding_of, put_away, recount }
import ./helpers/homes { household }
import ./helpers/trades { trade }
import ./main { play }

with scenarios

test "an entry that can't be right is refused, with the reason" {
  play(() => {
    ann = household("Ann")
    put_away(ann, :salmon, 30, 2)
    expect put_away(ann, :salmon, 5, 1) fails e
      and e.message == "You already list salmon. Update that instead."

    for (entry, reason) in [
      (entry_of(5, 1, 0), "Choose a date after today."),
      (entry_of(5, 1, 732), "Choose a date within two years."),
      (entry_of(10_000, 1), "Enter up to 9,999 packages."),
    ] {
      expect ann.send(Server.stocks.add(:moose, entry)) fails e and e.message == reason
      expect ann.send(Server.stocks.update(:salmon, Edit.of(entry_of(30, 2), entry))) fails e
        and e.message == reason
    }

    put_away(ann, :moose, 9_999, 99, harvest_day: 731)
    put_away(ann, :cod, 0, 0, harvest_day: 1)
  })
}

type Near = Int where -20 <= it <= 20
type FewWeeks = Int where 0 <= it <= 3

// The count that's entered is near the current one, which is near the limit.
test "a count is refused just when it's above both 9,999 and the food's current count" (
  traded: Near,
  weeks: FewWeeks,
  difference: Near,
) {
  play(() => {
    (ann, bo) = (household("Ann"), household("Bo"))
    put_away(ann, :cod, 99, 0)
    put_away(bo, :cod, 9_978, 2)
    _ = trade(ann, bo, Terms { gives: lot(21 + traded, :cod) })
    move_clock(24h * 7 * weeks)

    current = 9_999 + traded - 2 * weeks
    entered = current + each(0, 1, difference)
    change = Edit.of(entry_of(current, 2), entry_of(entered, 3))
    updating = Server.stocks.update(:cod, change, outstanding_of(bo, :cod))
    if entered > 9_999 and entered > current {
      expect bo.send(updating) fails e and e.message == "Enter up to 9,999 packages."
    } else {
      _ = bo.send(updating)
      expect forecast_of(bo, :cod).entry == entry_of(entered, 3)
    }
  })
}

test "a screen that's out of date can't overwrite or remove a newer count" {
  play(() => {
    ann = household("Ann")
    put_away(ann, :salmon, 30, 2)
    recount(ann, :salmon, 25)
    expect ann.send(
      Server.stocks.update(:salmon, Edit.of(entry_of(30, 2), entry_of(29, 2)))
    ) fails e and e.code == "changed_elsewhere"
    expect ann.send(Server.stocks.remove(:salmon, Seen.of(entry_of(30, 2)))) fails e
      and e.code == "changed_elsewhere"
    expect count_of(ann, :salmon) == 25
  })
}

test "a count is refused unless it allows for just what's still to hand over of that food" {
  play(() => {
    (ann, _, _) = accepted_swap()
    (was, owed) = (entry_of(38, 1, 140), Outstanding { food: :salmon, to_give: 12, to_get: 0 })
    allowed_for = each(
      none,
      some(Outstanding { ..owed, food: :moose }),
      some(Outstanding { ..owed, to_give: 11 }),
      some(Outstanding { ..owed, to_get: 1 }),
    )

    reason = "What you still have to hand over or get has changed. Check your count."
    recounting = Server.stocks.update(:salmon, Edit.of(was, entry_of(50, 1, 140)), allowed_for)
    expect ann.send(recounting) fails e and e.message == reason
    ann.send(Server.stocks.remove(:salmon, Seen.of(was)))
    expect ann.send(Server.stocks.add(:salmon, was, allowed_for)) fails e and e.message == reason
    ann.send(Server.stocks.add(:salmon, was, owed))
    expect count_of(ann, :salmon) == 38
  })
}

test "a count lasts through a restart, goes down each week, and starts again from a recount" {
  play(() => {
    ann = household("Ann")
    put_away(ann, :salmon, 30, 2)
    kill()
    wait(24h * 7)
    start([])
    expect count_of(ann, :salmon) == 28 and forecast_of(ann, :salmon).standing == :spare(10)
    recount(ann, :salmon, 30)
    expect count_of(ann, :salmon) == 30 and forecast_of(ann, :salmon).standing == :spare(12)
  })
}

test "the week doesn't turn over until midnight in Alaska" {
  play(() => {
    ann = household("Ann")
    put_away(ann, :salmon, 30, 2, harvest_day: 8)
    wait(23h)
    expect count_of(ann, :salmon) == 30
    wait(1h)
    expect count_of(ann, :salmon) == 28
  })
}

test "after the server's clock is set back, a household can still add and recount" {
  play(() => {
    ann = household("Ann")
    put_away(ann, :salmon, 30, 2)
    move_clock(24h * -14)
    put_away(ann, :moose, 5, 1)
    expect forecast_of(ann, :salmon).standing == :spare(6)
    recount(ann, :salmon, 31)
    expect forecast_of(ann, :salmon).as_of == day(-14)
  })
}

test "only someone in a household has a freezer" {
  play(() => {
    expect put_away(joined("ann"), :salmon, 30, 2) fails e and e.code == "no_household"
    expect anonymous().send(Server.stocks.outlook()) fails e and e.kind is :signed_out
  })
}

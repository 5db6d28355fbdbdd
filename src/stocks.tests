import test_tabs { css }
import server/scenarios { anonymous, kill, move_clock, start, wait }
import ../share/helpers { day, lot }
import ../share/terms { Terms }
import ./helpers/accounts { joined }
import ./helpers/fixtures { accepted_swap }
import ./helpers/freezers { count_of, entry_of, forecast_of, outstanding_of, put_away, recount }
import ./helpers/homes { household }
import ./helpers/trades { trade }
import ./main { play }

with scenarios

test "an entry that can't be right is refused, with the reason" {
  play(() => {
    ann = household("Ann")
    put_away(ann, :salmon, 30, 2)
    expect put_away(ann, :salmon, 5, 1) fails e
      and e.message == "You already list salmon. Update that instead."

    for (entry, reason) in [
      (entry_of(5, 1, 0), "Choose a date after today."),
      (entry_of(5, 1, 732), "Choose a date within two years."),
      (entry_of(10_000, 1), "Enter up to 9,999 packages."),
    ] {
      expect ann.send(Server.stocks.add(:moose, entry)) fails e and e.message == reason
      expect ann.send(Server.stocks.update(:salmon, Edit.of(entry_of(30, 2), entry))) fails e
        and e.message == reason
    }

    put_away(ann, :moose, 9_999, 99, harvest_day: 731)
    put_away(ann, :cod, 0, 0, harvest_day: 1)
  })
}

type Near = Int where -20 <= it <= 20
type FewWeeks = Int where 0 <= it <= 3

// The count that's entered is near the current one, which is near the limit.
test "a count is refused just when it's above both 9,999 and the food's current count" (
  traded: Near,
  weeks: FewWeeks,
  difference: Near,
) {
  play(() => {
    (ann, bo) = (household("Ann"), household("Bo"))
    put_away(ann, :cod, 99, 0)
    put_away(bo, :cod, 9_978, 2)
    _ = trade(ann, bo, Terms { gives: lot(21 + traded, :cod) })
    move_clock(24h * 7 * weeks)

    current = 9_999 + traded - 2 * weeks
    entered = current + each(0, 1, difference)
    change = Edit.of(entry_of(current, 2), entry_of(entered, 3))
    updating = Server.stocks.update(:cod, change, outstanding_of(bo, :cod))
    if entered > 9_999 and entered > current {
      expect bo.send(updating) fails e and e.message == "Enter up to 9,999 packages."
    } else {
      _ = bo.send(updating)
      expect forecast_of(bo, :cod).entry == entry_of(entered, 3)
    }
  })
}

test "a screen that's out of date can't overwrite or remove a newer count" {
  play(() => {
    ann = household("Ann")
    put_away(ann, :salmon, 30, 2)
    recount(ann, :salmon, 25)
    expect ann.send(
      Server.stocks.update(:salmon, Edit.of(entry_of(30, 2), entry_of(29, 2)))
    ) fails e and e.code == "changed_elsewhere"
    expect ann.send(Server.stocks.remove(:salmon, Seen.of(entry_of(30, 2)))) fails e
      and e.code == "changed_elsewhere"
    expect count_of(ann, :salmon) == 25
  })
}

test "a count is refused unless it allows for just what's still to hand over of that food" {
  play(() => {
    (ann, _, _) = accepted_swap()
    (was, owed) = (entry_of(38, 1, 140), Outstanding { food: :salmon, to_give: 12, to_get: 0 })
    allowed_for = each(
      none,
      some(Outstanding { ..owed, food: :moose }),
      some(Outstanding { ..owed, to_give: 11 }),
      some(Outstanding { ..owed, to_get: 1 }),
    )

    reason = "What you still have to hand over or get has changed. Check your count."
    recounting = Server.stocks.update(:salmon, Edit.of(was, entry_of(50, 1, 140)), allowed_for)
    expect ann.send(recounting) fails e and e.message == reason
    ann.send(Server.stocks.remove(:salmon, Seen.of(was)))
    expect ann.send(Server.stocks.add(:salmon, was, allowed_for)) fails e and e.message == reason
    ann.send(Server.stocks.add(:salmon, was, owed))
    expect count_of(ann, :salmon) == 38
  })
}

test "a count lasts through a restart, goes down each week, and starts again from a recount" {
  play(() => {
    ann = household("Ann")
    put_away(ann, :salmon, 30, 2)
    kill()
    wait(24h * 7)
    start([])
    expect count_of(ann, :salmon) == 28 and forecast_of(ann, :salmon).standing == :spare(10)
    recount(ann, :salmon, 30)
    expect count_of(ann, :salmon) == 30 and forecast_of(ann, :salmon).standing == :spare(12)
  })
}

test "the week doesn't turn over until midnight in Alaska" {
  play(() => {
    ann = household("Ann")
    put_away(ann, :salmon, 30, 2, harvest_day: 8)
    wait(23h)
    expect count_of(ann, :salmon) == 30
    wait(1h)
    expect count_of(ann, :salmon) == 28
  })
}

test "after the server's clock is set back, a household can still add and recount" {
  play(() => {
    ann = household("Ann")
    put_away(ann, :salmon, 30, 2)
    move_clock(24h * -14)
    put_away(ann, :moose, 5, 1)
    expect forecast_of(ann, :salmon).standing == :spare(6)
    recount(ann, :salmon, 31)
    expect forecast_of(ann, :salmon).as_of == day(-14)
  })
}

test "only someone in a household has a freezer" {
  play(() => {
    expect put_away(joined("ann"), :salmon, 30, 2) fails e and e.code == "no_household"
    expect anonymous().send(Server.stocks.outlook()) fails e and e.kind is :signed_out
  })
}

// ## Through the page

test "a household adds a food, corrects it and removes it" with test_tabs {
  play(() => {
    tab = household("Ann").open_tab("/")
    expect tab.is_visible("What have you put away?")
    tab.click("Add food")
    tab.type("Which food", "blueberries")
    expect tab.value("When you expect more") == "2027-08-01"
    tab.type("Packages you have", "12")
    tab.type("Packages you eat each week", "0.5")
    tab.type("When you expect more", "2027-02-01")
    tab.click("Add to freezer")
    expect tab.texts(css(".field-error")) == ["Choose a date after today."]
    tab.type("When you expect more", "2027-08-01")
    tab.click("Add to freezer")
    expect tab.is_visible("1 spare")

    tab.click("Update blueberries")
    tab.type("Packages you eat each week", "-1")
    tab.click("Save")
    expect tab.is_visible("Enter a number from 0 to 99.")
    tab.type("Packages you eat each week", "1")
    tab.click("I still have 12 packages")
    tab.click("Save")
    expect tab.is_visible("10 short")

    tab.click("Update blueberries")
    tab.click("Remove")
    tab.click("Stop listing it")
    expect tab.is_visible("What have you put away?")
  })
}

test "the freezer shows each food's figures and bar, and the totals" with test_tabs {
  play(() => {
    ann = household("Ann")
    put_away(ann, :salmon, 30, 2, harvest_day: 71)
    put_away(ann, :halibut, 9, 1.5, harvest_day: 56)
    put_away(ann, :moose, 5, 2, harvest_day: 28)
    put_away(ann, :blueberries, 8, 0.5, harvest_day: 112)
    put_away(ann, :rhubarb, 4, 0, harvest_day: 7)
    tab = ann.open_tab("/")
    expect tab.texts(css(".stats dd")) == ["12 packages", "6 packages", "Moose"]
    expect tab.texts(css("td .badge"))
      == ["8 spare", "3 short", "3 short", "Just enough", "4 spare"]
    expect tab.texts(css("td:nth-child(3)")) == ["30", "9", "5", "8", "4"]
    expect tab.texts(css("td:nth-child(4)")) == ["2", "1.5", "2", "0.5", "0"]
    expect tab.texts(css(".runway"))
      == ["15 weeks", "6 weeks", "2 weeks", "16 weeks", "Not being eaten"]
    expect tab.texts(css("td:nth-child(6) small"))
      == ["in 11 weeks", "in 8 weeks", "in 4 weeks", "in 16 weeks", "in 1 week"]

    expect tab.texts(css("td:nth-child(6)"))[0].starts_with("May 11, 2027")

    // The bars are 21 weeks long.
    expect bar(tab, "Salmon") == ["52%", "0%", "19%"]
    expect bar(tab, "Halibut") == ["28%", "10%", "0%"]
  })
}

fn bar(tab: test_tabs.BrowserTab, food: Str) -> List<Text> {
  ["fed", "gap", "beyond"].map(part => {
    style = tab.attribute(css("[data-food={food.lower_ascii()}] .{part}"), "style") else ""
    Text(style.replace("width:", "").replace(";", "").trim())
  })
}

test "a household is asked for a new date once the harvest has come" with test_tabs {
  play(() => {
    ann = household("Ann")
    put_away(ann, :salmon, 30, 2, harvest_day: 1)
    wait(24h)
    tab = ann.open_tab("/")
    expect tab.is_visible("Needs an update") and tab.has_text(css(".alert"), "Update your salmon.")
    expect tab.texts(css(".stats dd")) == ["0 packages", "0 packages", "Nothing"]
  })
}

// Ann eats one a day, so on day 6 she has 24, and needs 21 of them for a harvest on day 27.
test "putting off a harvest doesn't make spares of the food that was eaten this week"
    with test_tabs {
  play(() => {
    ann = household("Ann")
    put_away(ann, :salmon, 30, 7, harvest_day: 21)
    move_clock(24h * 6)
    tab = ann.open_tab("/")
    tab.click("Update salmon")
    tab.type("When you expect more", "{day(27)}")
    tab.click("Save")
    expect forecast_of(ann, :salmon).entry.harvest == day(21)

    tab.type("Packages you have", "24")
    tab.click("Save")
    expect tab.is_visible("3 spare")
  })
}

type Days = Int where 0 <= it <= 13
type PerDay = Int where 1 <= it <= 3

// Ann really eats two a day, and only counts her salmon if the page won't save without that.
test "however a household changes its plans, what isn't spare feeds it until the harvest" (
  waited: Days,
  put_off: Days,
  per_day: PerDay,
  has_just_traded: Bool,
) with test_tabs {
  set_time_limit(3m)
  play(() => {
    (ann, bo) = (household("Ann"), household("Bo"))
    put_away(ann, :salmon, 200, 14, harvest_day: 21)
    move_clock(24h * waited)
    var real_count = 200 - 2 * waited
    if has_just_traded {
      _ = trade(ann, bo, Terms { gives: lot(5, :salmon) })
      real_count -= 5
    }

    tab = ann.open_tab("/")
    tab.click("Update salmon")
    tab.type("When you expect more", "{day(21 + put_off)}")
    tab.type("Packages you eat each week", "{per_day * 7}")
    tab.click("Save")
    if tab.is_visible("Save") {
      tab.type("Packages you have", "{real_count}")
      for box in tab.texts(css("label:has([type=checkbox])")) { tab.click(box) }
      tab.click("Save")
    }

    Forecast { entry, standing: outcome, .. } = forecast_of(ann, :salmon)
    expect entry.harvest == day(21 + put_off) and entry.per_week.units == per_day * 700
    expect outcome is :spare(spare) and real_count - spare >= (21 + put_off - waited) * per_day
  })
}

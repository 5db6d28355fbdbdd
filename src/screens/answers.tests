// Answering an offer, and what its card shows before and after. The question that Accept may ask
// first is in accept_question.tests.
import test_tabs { BrowserTab, css }
import server/scenarios { TestClient, becomes_true, move_clock, wait }
import ../../share/foods { Food }
import ../../share/helpers { lot }
import ../../share/stock { Hundredths }
import ../../share/terms { Terms }
import ../helpers/fixtures { ann_and_bo, swap_on_offer }
import ../helpers/freezers { count_of, counts_of, put_away, recount }
import ../helpers/homes { household }
import ../helpers/trades { offer_to, salmon_for_berries }
import ../main { play }

with scenarios, test_tabs

test "Bo accepts a swap, and both see how many weeks their food now lasts" {
  play(() => {
    (ann, bo) = ann_and_bo()
    id = offer_to(ann, "Bo", salmon_for_berries(5, 6), note: "Caught in July")
    (hers, his) = (ann.open_tab("/offers"), bo.open_tab("/offers"))
    expect his.texts(css(".count")) == ["1"] and hers.count(css(".count")) == 0
    expect his.is_visible("“Caught in July”") and not hers.is_visible("Accept")
    expect his.texts(css(".lot")) == ["Blueberries × 6", "Salmon × 5"]
    expect his.texts(css(".lasts")) == ["Lasts 12 → 10 weeks", "Lasts 2 → 7 weeks"]
    expect his.texts(css(".status")) == ["Enough until the harvest", "3 short before the harvest"]

    his.click("Accept")
    expect his.address() == "/offers/{id}" and his.count(css(".count")) == 0
    expect his.texts(css(".lasts")) == ["Now lasts 10 weeks", "Now lasts 7 weeks"]
    expect becomes_true(5s, () => hers.is_visible("Accepted"))
    expect hers.texts(css(".direction")) == ["You give", "You get"]
    expect hers.texts(css(".lasts")) == ["Now lasts 12 weeks", "Now lasts 10 weeks"]
    expect hers.texts(css(".status")) == ["Enough until the harvest", "Enough until the harvest"]
    expect hers.has_text(css("main"), "Ask for Bo on channel 68")
  })
}

type Few = Int where 0 <= it <= 40
type Quarters = Int where 0 <= it <= 12
type DaysOpen = Int where 0 <= it <= 13

// One household's part in a swap. It has plenty of the food that it gives, and anything of the
// other.
data Side { given: Few, kept: Few, has: Few, quarters_a_week: Quarters, harvest_day: Few }

fn household_for(name: Str, side: Side, gives: Food, gets: Food) -> TestClient {
  (client, per_week) = (household(name), Hundredths.units(side.quarters_a_week * 25))
  plenty = side.given + 1 + side.kept + side.quarters_a_week * 2
  put_away(client, gives, plenty, per_week, harvest_day: 56 - side.harvest_day)
  put_away(client, gets, side.has, per_week, harvest_day: side.harvest_day + 1)
  client
}

// What a card says of the food after the trade, whether it "Lasts 2 → 7 weeks" or "Now lasts" that.
fn outcome_on(tab: BrowserTab) -> List<Text> {
  tab.texts(css(".lasts, .status"))
    .map(line => Text((line.cut_text("→ ").1 else line).replace("Now lasts ", "")))
}

test "each household's preview is what it sees after acceptance" (
  anns: Side,
  bos: Side,
  days: DaysOpen,
) {
  set_time_limit(2m)
  play(() => {
    ann = household_for("Ann", anns, gives: :salmon, gets: :blueberries)
    bo = household_for("Bo", bos, gives: :blueberries, gets: :salmon)
    id = offer_to(ann, "Bo", salmon_for_berries(anns.given + 1, bos.given + 1))
    move_clock(24h * days)
    (hers, his) = (ann.open_tab("/offers/{id}"), bo.open_tab("/offers/{id}"))
    previews = [outcome_on(hers), outcome_on(his)]
    expect previews.map(lines => Int(lines.size))
      == [anns, bos].map(side => if side.quarters_a_week == 0 { 2 } else { 4 })

    his.click("Accept")
    expect becomes_true(5s, () => hers.is_visible("Accepted") and his.is_visible("Accepted"))
    expect [outcome_on(hers), outcome_on(his)] == previews
  })
}

test "a food that a household doesn't list has no preview, and then asks for an update" {
  play(() => {
    ((ann, _), cy) = (ann_and_bo(), household("Cy"))
    tab = cy.open_tab("/offers/{offer_to(ann, "Cy", Terms { gives: lot(3, :salmon) })}")
    expect outcome_on(tab).is_empty()
    tab.click("Accept")
    expect outcome_on(tab) == ["Update it in your freezer"] and count_of(cy, :salmon) == 3
  })
}

test "a gift says who offered it or asked for it, and can be declined or withdrawn" {
  play(() => {
    (ann, bo) = ann_and_bo()
    _ = offer_to(ann, "Bo", Terms { gives: lot(1, :salmon) })
    put_away(ann, :moose, 20, 1)
    _ = offer_to(bo, "Ann", Terms { gets: lot(1, :moose) })
    expect bo.open_tab("/offers").texts(css("h3"))
      == ["Ann's house offered you a gift", "You asked Ann's house for a gift"]
    tab = ann.open_tab("/offers")
    expect tab.texts(css("h3"))
      == ["Bo's house asked you for a gift", "You offered Bo's house a gift"]
    tab.click("Decline")
    tab.click("Withdraw")
    expect tab.texts(css("article .badge")) == ["Declined", "Withdrawn"]
    expect tab.count(css(".lasts")) == 0
  })
}

test "an offer that nobody answers is closed after 14 days, with no weeks and no buttons" {
  set_time_limit(2m)
  play(() => {
    tab = swap_on_offer().1.open_tab("/offers")
    expect tab.has_text(css("article"), "open until Mar 15") and tab.texts(css(".count")) == ["1"]

    move_clock(24h * 14)
    tab.reload()
    expect tab.texts(css(".group > h2, article .badge")) == ["Closed", "Expired"]
    expect tab.texts(css(".direction, .lot"))
      == ["You would have given", "Moose × 12", "You would have gotten", "Salmon × 12"]
    expect tab.count(css(".lasts, article .status, article button, .count")) == 0
    expect not tab.screen().contains("open until")
  })
}

test "while a recount stops an offer, both cards say why, and it can only be declined" {
  set_time_limit(2m)
  play(() => {
    (ann, bo, _) = swap_on_offer()
    (hers, his) = (ann.open_tab("/offers"), bo.open_tab("/offers"))
    recount(ann, :salmon, 25)
    wait(3s)
    expect his.texts(css(".alert"))
      == ["This can't go ahead right now. Ann's house can spare only 5 packages of salmon."]
    expect hers.texts(css(".alert"))
      == ["This can't go ahead right now. You can spare only 5 packages of salmon."]
    expect his.is_disabled("Accept") and his.is_enabled("Decline")

    recount(ann, :salmon, 32)
    wait(3s)
    expect his.count(css(".alert")) == 0
    his.click("Accept")
    expect counts_of([ann, bo], [:salmon]) == [20, 12]
  })
}

test "someone whose Accept is overtaken by a recount is told why nothing moved" {
  play(() => {
    (ann, bo) = ann_and_bo()
    tab = bo.open_tab("/offers/{offer_to(ann, "Bo", salmon_for_berries(8, 6))}")
    tab.set_network(:late_request(2s))
    tab.click("Accept")
    recount(ann, :salmon, 20)
    refusal = "Ann's house can't spare any salmon. Neither freezer was changed."
    expect becomes_true(10s, () => tab.is_visible(refusal))
    expect tab.is_disabled("Accept")
      and counts_of([ann, bo], [:salmon, :blueberries]) == [20, 4, 2, 37]
  })
}

test "a swap is made once, whatever the network does" {
  play(() => {
    (ann, bo) = ann_and_bo()
    tab = bo.open_tab("/offers/{offer_to(ann, "Bo", salmon_for_berries(3, 2))}")
    tab.set_network(each(:lost_request(1), :lost_reply(1), :repeat(5s)))
    tab.click("Accept")
    wait(45s)
    expect tab.is_visible("Accepted")
      and counts_of([ann, bo], [:salmon, :blueberries]) == [27, 6, 5, 35]
  })
}

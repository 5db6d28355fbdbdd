// What the forms that add and update a food ask before they save a count.
import calls { Seen }
import test_tabs { BrowserTab, css }
import server/scenarios { TestClient, move_clock, wait }
import ../../share/foods { Food }
import ../../share/forecasting { Forecast }
import ../../share/helpers { day, lot }
import ../../share/terms { Terms }
import ../answers
import ../handovers
import ../helpers/fixtures { accepted_swap, cys_household, swap_on_offer }
import ../helpers/freezers {
  count_field, count_of, date_field, forecast_of, put_away, rate_field, recount, update_form,
}
import ../helpers/homes { household, housemate_of }
import ../helpers/trades { hand_over, put_back, trade }
import ../main { play }
import ../stocks

with scenarios, test_tabs

const allowed_box = "I've allowed for that"

// ## Food that's still to hand over

fn reminders(tab: BrowserTab) -> List<Text> { tab.texts(css("dialog .field p")) }

fn leave_out_text(packages: Int) -> Text {
  "Leave out the {packages} that you still have to hand over."
}

fn include_text(packages: Int) -> Text { "Include the {packages} that you still have to get." }

test "a recount before the handover isn't saved unchecked, by the giver or the receiver" {
  set_time_limit(2m)
  play(() => {
    (ann, bo, _) = accepted_swap()
    for (client, in_the_freezer, agreed) in [(ann, 50, 38), (bo, 0, 12)] {
      tab = update_form(client, :salmon)
      tab.type(count_field, "{in_the_freezer}")
      tab.click("Save")
      expect count_of(client, :salmon) == agreed
    }
  })
}

test "once a swap is accepted, the form says what to allow for, and saves the count as entered" {
  set_time_limit(2m)
  play(() => {
    (ann, bo, swap) = swap_on_offer()
    tab = update_form(ann, :salmon)
    expect reminders(tab).is_empty() and not tab.is_visible(allowed_box)
    tab.click("Cancel")

    bo.send(Server.answers.accept(swap))
    wait(3s)
    tab.click("Update moose")
    expect reminders(tab) == [include_text(12)]
    tab.click("Cancel")
    tab.click("Update salmon")
    expect tab.value(count_field) == "38" and reminders(tab) == [leave_out_text(12)]
    tab.type(count_field, "50")
    tab.click("Save")
    expect tab.is_focused(allowed_box) and count_of(ann, :salmon) == 38

    tab.type(count_field, "36")
    tab.click(allowed_box)
    tab.click("Save")
    expect count_of(ann, :salmon) == 36 and tab.is_visible("16 spare")

    // The box is only for a count that has changed.
    tab.click("Update salmon")
    tab.type(count_field, "35")
    tab.click("Save")
    expect tab.is_focused(allowed_box) and not tab.is_checked(allowed_box)
    tab.type(count_field, "36")
    tab.type(rate_field, "0.5")
    tab.click("I still have 36 packages")
    tab.click("Save")
    expect tab.is_visible("26 spare")
  })
}

test "adding a food asks about just the one that's chosen" {
  set_time_limit(2m)
  play(() => {
    (_, bo, _) = accepted_swap()
    tab = update_form(bo, :salmon)
    expect tab.value(count_field) == "12" and reminders(tab) == [include_text(12)]
    tab.click("Remove")
    tab.click("Stop listing it")

    tab.click("Add food")
    tab.type("Which food", "salmon")
    tab.click(allowed_box)
    tab.type("Which food", "cod")
    expect reminders(tab).is_empty() and not tab.is_visible(allowed_box)

    tab.type("Which food", "salmon")
    tab.type(count_field, "12")
    tab.type(rate_field, "1")
    tab.click("Add to freezer")
    expect reminders(tab) == [include_text(12)] and tab.is_focused(allowed_box)
    expect bo.send(Server.stocks.outlook()).forecasts.map(it => it.food) == [Food.moose]
    tab.click(allowed_box)
    tab.click("Add to freezer")
    expect count_of(bo, :salmon) == 12
  })
}

test "the form totals the trades on our own list, and its box clears when a total changes" {
  set_time_limit(2m)
  play(() => {
    ((ann, bo, swap), cy, di) =
      (accepted_swap(), cys_household(), household("Di", foods: [(:salmon, 30)]))
    to_cy = trade(ann, cy, Terms { gives: lot(5, :salmon) })
    from_di = trade(di, ann, Terms { gives: lot(3, :salmon) })
    housemate = housemate_of(ann, "Ed")

    tab = update_form(ann, :salmon)
    expect tab.value(count_field) == "36"
      and reminders(tab) == [leave_out_text(17), include_text(3)]
    tab.type(count_field, "30")
    tab.click(allowed_box)
    hand_over(housemate, swap)
    wait(3s)
    expect reminders(tab) == [leave_out_text(5), include_text(3)]
      and not tab.is_checked(allowed_box)

    put_back(housemate, swap)
    wait(3s)
    expect reminders(tab) == [leave_out_text(17), include_text(3)]
      and not tab.is_checked(allowed_box)

    // A trade of another food changes neither total.
    put_away(cy, :cod, 30, 1)
    tab.click(allowed_box)
    _ = trade(cy, ann, Terms { gives: lot(1, :cod) })
    wait(3s)
    expect tab.is_checked(allowed_box)

    for id in [swap, to_cy, from_di] { hand_over(housemate, id) }
    wait(3s)
    expect reminders(tab).is_empty() and not tab.is_visible(allowed_box)
    tab.click("Save")
    expect count_of(ann, :salmon) == 30 and tab.is_visible("10 spare")
    expect reminders(update_form(bo, :salmon)) == [include_text(12)]
  })
}

type Few = Int where 1 <= it <= 9

// A gift between Ann and Bo, which Ann's household may have marked as handed over.
data Gift { is_salmon: Bool, packages: Few, is_hers: Bool, is_proposer: Bool, is_marked: Bool }

type Gifts = List<Gift> where it.size <= 4

// Whether a housemate changes the last gift's mark just before Save, and if the page hears of it.
type LateMark = no | heard | unheard

fn make_gift(ann: TestClient, bo: TestClient, gift: Gift) -> Text {
  given = Terms { gives: lot(gift.packages, if gift.is_salmon { :salmon } else { :moose }) }
  anns_side = if gift.is_hers { given } else { given.flipped() }
  id = if gift.is_proposer {
    trade(ann, bo, anns_side)
  } else {
    trade(bo, ann, anns_side.flipped())
  }

  if gift.is_marked { hand_over(ann, id) }
  id
}

// The number that the form puts after these words, or 0 if it doesn't have them.
fn number_after(tab: BrowserTab, words: Str) -> Int {
  screen = tab.screen()
  rest = screen.cut_text(words).1 else return 0
  rest.cut(' ').0.to_int() else panic("that isn't a number")
}

// Enters what's in the freezer, allowing for whatever the form says to.
fn count_as_told(tab: BrowserTab, in_the_freezer: Int) {
  entered = in_the_freezer - number_after(tab, "Leave out the ") + number_after(tab, "Include the ")
  tab.type(count_field, "{entered}")
  if tab.is_visible(allowed_box) and not tab.is_checked(allowed_box) { tab.click(allowed_box) }
}

test "whoever counts as the form says is left with what they'll have after their handovers" (
  others: Gifts,
  first: Gift,
  last: Gift,
  is_adding: Bool,
  late_mark: LateMark,
) {
  set_time_limit(5m)

  // Every run has some salmon to hand over.
  gifts = [Gift { ..first, is_salmon: true, is_marked: false }]
    + others
    + [Gift { ..last, is_salmon: true }]
  play(() => {
    ann = household("Ann", foods: [(:salmon, 99), (:moose, 99)])
    bo = household("Bo", foods: [(:salmon, 99), (:moose, 99)])
    ids = gifts.map(gift => make_gift(ann, bo, gift))
    if is_adding {
      ann.send(Server.stocks.remove(:salmon, Seen.of(forecast_of(ann, :salmon).entry)))
    }

    tab = ann.open_tab("/")
    tab.click(if is_adding { "Add food" } else { "Update salmon" })
    tab.type(rate_field, "1")
    button = if is_adding { "Add to freezer" } else { "Save" }
    if late_mark == :unheard { tab.set_network(:offline) }
    count_as_told(tab, in_the_freezer: 200)
    var marked = copy gifts
    if late_mark != :no {
      marked[gifts.size - 1].is_marked = not last.is_marked
      ann.send(Server.handovers.mark(ids[gifts.size - 1], is_handed_over: not last.is_marked))
      wait(3s)
    }

    tab.click(button)
    tab.set_network(:ok)
    wait(20s)
    if tab.is_visible(button) {
      count_as_told(tab, in_the_freezer: 200)
      tab.click(button)
    }

    waiting = marked.filter(it => it.is_salmon and not it.is_marked)
    to_come = waiting.sum(it => if it.is_hers { -it.packages } else { it.packages })
    expect count_of(ann, :salmon) == 200 + to_come
  })
}

// ## A new date or rate

// Returns Cy, four weeks after he was handed 12 moose that he didn't list.
fn cy_with_moose() -> TestClient {
  (bo, cy) = (household("Bo", foods: [(:moose, 32)]), cys_household())
  gift = trade(bo, cy, Terms { gives: lot(12, :moose) })
  hand_over(cy, gift)
  move_clock(24h * 28)
  cy
}

test "filling in a food that came by a trade is stopped until its count is corrected or confirmed" {
  set_time_limit(2m)
  is_corrected = each(true, false)
  play(() => {
    cy = cy_with_moose()
    tab = update_form(cy, :moose)
    expect tab.value(count_field) == "12" and tab.screen().contains("nothing has been taken off.")
    tab.type(rate_field, "1")
    tab.type(date_field, "{day(28 + 56)}")
    tab.click("Save")
    expect forecast_of(cy, :moose).standing == :needs_new_date

    if is_corrected { tab.type(count_field, "8") } else { tab.click("I still have 12 packages") }
    tab.click("Save")
    expect tab.is_visible(if is_corrected { "Just enough" } else { "4 spare" })
  })
}

test "a food that was entered at 0 a week is asked about too, unless none is left" {
  set_time_limit(2m)
  play(() => {
    ann = household("Ann")
    put_away(ann, :cod, 12, 0)
    put_away(ann, :crab, 0, 0)
    (field, text) = each((rate_field, Text("1")), (date_field, Text("{day(56)}")))
    for (food, is_stopped) in [(Food.cod, true), (Food.crab, false)] {
      (was, tab) = (forecast_of(ann, food).entry, update_form(ann, food))
      tab.type(field, text)
      tab.click("Save")
      expect (forecast_of(ann, food).entry == was) == is_stopped
      expect tab.is_visible("Save") == is_stopped
    }
  })
}

test "a count that has changed behind an open form has to be confirmed afresh" {
  set_time_limit(2m)
  is_corrected = each(true, false)
  play(() => {
    ann = household("Ann", foods: [(:salmon, 50)])
    tab = update_form(ann, :salmon)
    tab.type(rate_field, "2")
    if is_corrected { tab.type(count_field, "45") } else { tab.click("I still have 50 packages") }
    recount(ann, :salmon, 44)
    wait(3s)
    tab.click("Save")
    if is_corrected { tab.click("Use theirs") }
    tab.click("Save")
    expect forecast_of(ann, :salmon).entry.per_week == 1

    tab.click("I still have 44 packages")
    tab.click("Save")
    if not is_corrected { tab.click("Save") }  // Stet's form stops once to show the change.
    expect tab.is_visible("4 spare")
  })
}

type Origin = gift | entered_as_uneaten | entered_as_eaten
type Revision = rate | date | both
type Handful = Int where 1 <= it <= 3
type Weeks = Int where 0 <= it <= 2

// However the cod came to be listed, Ann really eats one a week. She corrects her count only if the
// page won't save without that.
test "no new date or rate is saved on a count above 0 that wasn't corrected or confirmed" (
  origin: Origin,
  packages: Handful,
  weeks: Weeks,
  revision: Revision,
) {
  set_time_limit(5m)
  play(() => {
    (ann, bo) = (household("Ann"), household("Bo", foods: [(:cod, 99)]))
    if origin == :gift {
      gift = trade(bo, ann, Terms { gives: lot(packages, :cod) })
      hand_over(ann, gift)
    } else {
      put_away(ann, :cod, packages, if origin == :entered_as_eaten { 1 } else { 0 })
    }

    move_clock(24h * 7 * weeks)
    (was, real_count) = (forecast_of(ann, :cod).entry, max(0, packages - weeks))
    tab = update_form(ann, :cod)
    claims_eating = tab.screen().contains("Each week's eating since then has been taken off.")
    owns_up = tab.screen().contains("nothing has been taken off.")

    // A gift has no date yet, so it needs one either way.
    if revision != :date { tab.type(rate_field, "2") }
    if revision != :rate or origin == :gift { tab.type(date_field, "{day(35)}") }
    tab.click("Save")
    expect (forecast_of(ann, :cod).entry == was) == (was.packages > 0)
    if was.packages > 0 {
      if real_count == was.packages {
        tab.click("I still have {real_count.with_noun("package", "packages")}")
      } else {
        tab.type(count_field, "{real_count}")
      }

      tab.click("Save")
    }

    expect forecast_of(ann, :cod).entry != was and count_of(ann, :cod) == real_count
    expect claims_eating == (origin == :entered_as_eaten) and owns_up != claims_eating
  })
}

// Ann eats one a day, so on day 6 she has 24, and needs 21 of them for a harvest on day 27.
test "putting off a harvest doesn't make spares of the food that was eaten this week" {
  play(() => {
    ann = household("Ann")
    put_away(ann, :salmon, 30, 7, harvest_day: 21)
    move_clock(24h * 6)
    tab = update_form(ann, :salmon)
    tab.type(date_field, "{day(27)}")
    tab.click("Save")
    expect forecast_of(ann, :salmon).entry.harvest == day(21)

    tab.type(count_field, "24")
    tab.click("Save")
    expect tab.is_visible("3 spare")
  })
}

type Days = Int where 0 <= it <= 13

type PerDay = Int where 1 <= it <= 3

// Ann really eats two a day, and only counts her salmon if the page won't save without that.
test "however a household changes its plans, what isn't spare feeds it until the harvest" (
  waited: Days,
  put_off: Days,
  per_day: PerDay,
  has_just_traded: Bool,
) {
  set_time_limit(3m)
  play(() => {
    (ann, bo) = (household("Ann"), household("Bo"))
    put_away(ann, :salmon, 200, 14, harvest_day: 21)
    move_clock(24h * waited)
    var real_count = 200 - 2 * waited
    if has_just_traded {
      _ = trade(ann, bo, Terms { gives: lot(5, :salmon) })
      real_count -= 5
    }

    tab = update_form(ann, :salmon)
    tab.type(date_field, "{day(21 + put_off)}")
    tab.type(rate_field, "{per_day * 7}")
    tab.click("Save")
    is_revised = put_off > 0 or per_day != 2
    expect tab.is_visible("Save") == is_revised
    if is_revised {
      tab.type(count_field, "{real_count}")
      if has_just_traded { tab.click(allowed_box) }

      // The form's estimate is right only on the day that a week's eating comes off.
      if waited % 7 == 0 { tab.click("I still have {real_count} packages") }
      tab.click("Save")
    }

    Forecast { entry, standing: outcome, .. } = forecast_of(ann, :salmon)
    expect entry.harvest == day(21 + put_off) and entry.per_week.units == per_day * 700
    expect outcome is :spare(spare) and real_count - spare >= (21 + put_off - waited) * per_day
  })
}

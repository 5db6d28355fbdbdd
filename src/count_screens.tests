// What the forms that add and update a food ask before they save a count.
import calls { Seen }
import test_tabs { BrowserTab }
import server/scenarios { TestClient, wait }
import ../share/foods { Food }
import ../share/terms { Terms }
import ./answers
import ./freezer { lot }
import ./handovers { accepted_swap, hand_over, stocked }
import ./main { play }
import ./offers { offer_to }
import ./stocks { count_of, forecast_of }

with scenarios, test_tabs

const count_field = "Packages you have"
const allowed_box = "I've allowed for that"

fn update_form(client: TestClient, food: Food) -> BrowserTab {
  tab = client.open_tab("/")
  tab.click("Update {food.noun()}")
  tab
}

// ## Food that's still to hand over

test "a recount before the handover isn't saved unchecked, by the giver or the receiver" {
  set_time_limit(2m)
  play(() => {
    (ann, bo, _) = accepted_swap()
    for (client, in_the_freezer, agreed) in [(ann, 50, 38), (bo, 0, 12)] {
      tab = update_form(client, :salmon)
      tab.type(count_field, "{in_the_freezer}")
      tab.click("Save")
      expect count_of(client, :salmon) == agreed
    }
  })
}

type Few = Int where 1 <= it <= 9

// A gift between Ann and Bo, which Ann's household may have marked as handed over.
data Gift { is_salmon: Bool, packages: Few, is_hers: Bool, is_proposer: Bool, is_marked: Bool }

type Gifts = List<Gift> where it.size <= 4

// Whether a housemate changes the last gift's mark just before Save, and if the page hears of it.
type LateMark = no | heard | unheard

fn make_gift(ann: TestClient, bo: TestClient, gift: Gift) -> Text {
  given = Terms { gives: lot(gift.packages, if gift.is_salmon { :salmon } else { :moose }) }
  anns_side = if gift.is_hers { given } else { given.flipped() }
  id = if gift.is_proposer {
    offer_to(ann, "Bo", anns_side)
  } else {
    offer_to(bo, "Ann", anns_side.flipped())
  }

  (if gift.is_proposer { bo } else { ann }).send(Server.answers.accept(id))
  if gift.is_marked { hand_over(ann, id) }
  id
}

// The number that the form puts after these words, or 0 if it doesn't have them.
fn number_after(tab: BrowserTab, words: Str) -> Int {
  screen = tab.screen()
  rest = screen.cut_text(words).1 else return 0
  rest.cut(' ').0.to_int() else panic("that isn't a number")
}

// Enters what's in the freezer, allowing for whatever the form says to.
fn count_as_told(tab: BrowserTab, in_the_freezer: Int) {
  entered = in_the_freezer - number_after(tab, "Leave out the ") + number_after(tab, "Include the ")
  tab.type(count_field, "{entered}")
  if tab.is_visible(allowed_box) and not tab.is_checked(allowed_box) { tab.click(allowed_box) }
}

test "whoever counts as the form says is left with what they'll have after their handovers" (
  others: Gifts,
  first: Gift,
  last: Gift,
  is_adding: Bool,
) {
  set_time_limit(5m)
  late_mark = each(LateMark.no, :heard, :unheard)

  // Every run has some salmon to hand over.
  gifts = [Gift { ..first, is_salmon: true, is_marked: false }]
    + others
    + [Gift { ..last, is_salmon: true }]
  play(() => {
    ann = stocked("Ann", [(:salmon, 99), (:moose, 99)])
    bo = stocked("Bo", [(:salmon, 99), (:moose, 99)])
    ids = gifts.map(gift => make_gift(ann, bo, gift))
    if is_adding {
      ann.send(Server.stocks.remove(:salmon, Seen.of(forecast_of(ann, :salmon).entry)))
    }

    tab = ann.open_tab("/")
    tab.click(if is_adding { "Add food" } else { "Update salmon" })
    tab.type("Packages you eat each week", "1")
    button = if is_adding { "Add to freezer" } else { "Save" }
    if late_mark == :unheard { tab.set_network(:offline) }
    count_as_told(tab, in_the_freezer: 200)
    var marked = copy gifts
    if late_mark != :no {
      marked[gifts.size - 1].is_marked = not last.is_marked
      ann.send(Server.handovers.mark(ids[gifts.size - 1], is_handed_over: not last.is_marked))
      wait(3s)
    }

    tab.click(button)
    tab.set_network(:ok)
    wait(20s)
    if tab.is_visible(button) {
      count_as_told(tab, in_the_freezer: 200)
      tab.click(button)
    }

    waiting = marked.filter(it => it.is_salmon and not it.is_marked)
    to_come = waiting.sum(it => if it.is_hers { -it.packages } else { it.packages })
    expect count_of(ann, :salmon) == 200 + to_come
  })
}

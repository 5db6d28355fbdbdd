// What it takes to accept an offer on a screen that has changed since it was opened.
import test_tabs { BrowserTab }
import server/scenarios { TestClient, wait }
import ../share/terms { Terms }
import ./answers
import ./freezer { lot }
import ./handovers { counts, stocked }
import ./main { play }
import ./offers { offer_to }

with scenarios, test_tabs

fn moose_for_salmon(bo: TestClient, moose: Int, salmon: Int) -> Text {
  offer_to(bo, "Ann", Terms { gives: lot(moose, :moose), gets: lot(salmon, :salmon) })
}

// Ann has Offers open, and Bo replaces the offer that she's reading. Returns his new offer's id
// too.
fn replaced_offer() -> (TestClient, TestClient, BrowserTab, Text) {
  ann = stocked("Ann", [(:salmon, 50), (:moose, 3)])
  bo = stocked("Bo", [(:salmon, 0), (:moose, 32)])
  first = moose_for_salmon(bo, 12, 12)
  tab = ann.open_tab("/offers")
  bo.send(Server.answers.withdraw(first))
  (ann, bo, tab, moose_for_salmon(bo, 1, 30))
}

test "Accept doesn't take an offer that has replaced the one that was read" {
  set_time_limit(2m)
  play(() => {
    (ann, bo, tab, _) = replaced_offer()
    wait(each(1s, 1h))
    if each(false, true) { tab.double_click("Accept") } else { tab.click("Accept") }
    wait(5s)
    expect counts(ann, bo) == [50, 3, 0, 32]
  })
}

// What the page shows of an offer, and of how to reach the other household.
import test_tabs { css }
import server/scenarios { becomes_true, move_clock }
import ../../share/helpers { lot }
import ../../share/terms { Terms }
import ../helpers/accounts { signed_in }
import ../helpers/fixtures { ann_and_bo, swap_on_offer }
import ../helpers/homes { change_details, household }
import ../helpers/trades { offer_to, salmon_for_berries, trade }
import ../main { play }

with scenarios, test_tabs

test "an outsider is shown the same at an offer's address as at one that no offer has" {
  set_time_limit(2m)
  play(() => {
    ((_, _, swap), cy) = (swap_on_offer(), household("Cy"))
    tab = cy.open_tab("/offers/{swap}")
    expect tab.texts(css("h1")) == ["Your household has no such offer."]

    // A screen's first line is its address.
    expect tab.screen().lines()[1..] == cy.open_tab("/offers/no-such-offer").screen().lines()[1..]

    tab.click("Back to your freezer")
    expect tab.is_visible("Your freezer")
    tab.click("Offers")
    expect tab.is_visible("No offers yet")
  })
}

// ## How to reach the other household

const cant_show = "This offer can't show how to reach them."

test "an open screen drops the details at 720 hours, says why and keeps the rest" {
  play(() => {
    (ann, bo) = ann_and_bo()
    gift = Terms { gives: lot(2, :salmon) }
    id = trade(ann, bo, gift, note: "Caught in July", open_for: 24h * 13)
    move_clock(719h - 24h * 13)
    address: Text = if each(false, true) { "/offers/{id}" } else { "/offers" }
    (hers, his) = (signed_in("Ann").open_tab(address), signed_in("Bo").open_tab(address))
    expect hers.screen().contains("Ask for Bo on channel 68")
    expect his.screen().contains("Ask for Ann on channel 68")
    expect not hers.screen().contains(cant_show) and not his.screen().contains(cant_show)

    move_clock(1h)
    for tab in [hers, his] {
      expect becomes_true(5s, () => tab.screen().contains(cant_show))
      expect not tab.screen().contains("channel 68") and tab.is_visible("“Caught in July”")
      expect tab.texts(css("article .badge, .lot")) == ["Accepted", "Salmon × 2"]
    }

    expect his.is_visible("Ann's house offered you a gift")
  })
}

test "an offer that's open, or whose details are blank, says nothing about them" {
  play(() => {
    (ann, bo) = ann_and_bo()
    change_details(ann, contact: "")
    _ = trade(ann, bo, Terms { gives: lot(2, :salmon) })
    _ = offer_to(ann, "Bo", salmon_for_berries(1, 1))
    tab = bo.open_tab("/offers")
    expect tab.texts(css("article .badge")) == ["Your turn", "Accepted"]
    expect not tab.screen().contains(cant_show) and not tab.screen().contains("handoff")
  })
}

test "the form says who will see how to reach you" {
  play(() => {
    expect household("Ann")
      .open_tab("/household")
      .screen()
      .contains(
        "only on an accepted offer, while you're neighbors, and until 30 days after that offer was sent"
      )
  })
}

// "To hand over" and "Traded" on the Offers screen, and their two buttons.
import test_tabs { BrowserTab, css }
import server/scenarios { becomes_true, move_clock, wait }
import ../../share/helpers { lot }
import ../../share/terms { Terms }
import ../answers
import ../helpers/accounts { signed_in }
import ../helpers/fixtures { accepted_swap, cys_household, swap_on_offer, unaccepted_offers }
import ../helpers/freezers { counts_of }
import ../helpers/homes { change_details, housemate_of }
import ../helpers/trades { hand_over, offer_to, to_hand_over, trade }
import ../main { play }
import ../offers

with scenarios, test_tabs

fn groups(tab: BrowserTab) -> List<Text> { tab.texts(css(".group > h2")) }

fn buttons(tab: BrowserTab) -> List<Text> { tab.texts(css("article button")) }

test "an accepted swap is under To hand over for both, until each says that it's handed over" {
  set_time_limit(2m)
  play(() => {
    (ann, bo, swap) = swap_on_offer()
    (hers, his) = (ann.open_tab("/offers"), bo.open_tab("/offers"))
    expect groups(hers) == ["Waiting for them"] and groups(his) == ["Waiting for you"]

    bo.send(Server.answers.accept(swap))
    dis = housemate_of(ann, "Di").open_tab("/offers")
    for tab in [hers, his, dis] {
      expect becomes_true(5s, () => groups(tab) == ["To hand over"])
      expect buttons(tab) == ["Handed over"] and tab.count(css(".count")) == 0
    }

    expect hers.texts(css(".direction, .lot, .lasts")) == [
      "You give", "Salmon × 12", "Now lasts 38 weeks", "You get", "Moose × 12",
      "Now lasts 15 weeks",
    ]
    expect hers.screen().contains("Channel 68") and his.screen().contains("555-0101")

    wait(1s)
    bos_screen = his.screen()
    hers.click("Handed over")
    wait(3s)
    for tab in [hers, dis] {
      expect groups(tab) == ["Traded"] and buttons(tab) == ["Not handed over yet"]
      expect tab.texts(css(".direction, .lot, .lasts")) == [
        "You gave", "Salmon × 12", "Now lasts 38 weeks", "You got", "Moose × 12",
        "Now lasts 15 weeks",
      ]
    }

    expect his.screen() == bos_screen
      and counts_of([ann, bo], [:salmon, :moose]) == [38, 15, 12, 20]

    change_details(bo, contact: "555-0102")
    hers.click("Not handed over yet")
    expect groups(hers) == ["To hand over"] and hers.screen().contains("555-0102")
  })
}

test "To hand over is just below Waiting for you, with the first offer at the top" {
  set_time_limit(2m)
  play(() => {
    ((ann, bo, swap), cy) = (swap_on_offer(), cys_household())
    move_clock(1h)
    _ = trade(ann, cy, Terms { gives: lot(5, :salmon) })
    bo.send(Server.answers.accept(swap))
    asking = Terms { gets: lot(1, :salmon) }
    done = trade(cy, ann, asking)
    hand_over(ann, done)
    ann.send(Server.answers.decline(offer_to(cy, "Ann", asking)))
    _ = (offer_to(bo, "Ann", asking), offer_to(ann, "Cy", asking.flipped()))

    tab = ann.open_tab("/offers")
    expect groups(tab)
      == ["Waiting for you", "To hand over", "Waiting for them", "Traded", "Closed"]
    expect tab.texts(css(".group:nth-of-type(2) h3"))
      == ["You proposed a swap to Bo's house", "You offered Cy's house a gift"]
    expect buttons(tab)
      == ["Accept", "Decline", "Handed over", "Handed over", "Withdraw", "Not handed over yet"]
  })
}

test "an offer that isn't accepted has neither button on its own page" {
  set_time_limit(2m)
  play(() => {
    (ann, _, ids) = unaccepted_offers()
    expect ids.map(id => buttons(ann.open_tab("/offers/{id}"))) == [[], [], [], ["Withdraw"]]
  })
}

test "an old trade isn't dropped to keep the list to 50, and its own page can bring it back" {
  set_time_limit(2m)
  play(() => {
    (ann, _, swap) = accepted_swap()
    var withdrawn = List<Text>()
    for _ in 0..4 {
      move_clock(24h)
      for _ in 0..15 {
        id = offer_to(ann, "Bo", Terms { gives: lot(1, :salmon) })
        ann.send(Server.answers.withdraw(id))
        withdrawn.push(id)
      }
    }

    move_clock(24h * 16)
    expect ann.send(Server.offers.list()).map(it => it.id) == withdrawn[10..].reversed()
    tab = ann.open_tab("/offers")
    expect groups(tab) == ["To hand over", "Closed"] and tab.screen().contains("Channel 68")
    expect tab.texts(css("article .badge")) == ["Accepted"] + List<Text>.filled(50, "Withdrawn")

    tab.click("Handed over")
    expect groups(tab) == ["Closed"] and tab.count(css("article")) == 50
    tab.visit("/offers/{swap}")
    tab.click("Not handed over yet")
    expect buttons(tab) == ["Handed over"]
    tab.click("All offers")
    expect groups(tab) == ["To hand over", "Closed"] and tab.count(css("article")) == 51
  })
}

test "after 30 days a trade is still to hand over, and says why it has no contact details" {
  set_time_limit(2m)
  play(() => {
    _ = accepted_swap()
    move_clock(720h)
    tab = signed_in("Ann").open_tab("/offers")
    expect groups(tab) == ["To hand over"] and buttons(tab) == ["Handed over"]
    expect tab.screen().contains("This offer can't show how to reach them.")
    expect not tab.screen().contains("Channel 68")
  })
}

test "a press that a housemate's overtakes is no error, and doesn't undo theirs" {
  set_time_limit(2m)
  play(() => {
    (ann, _, swap) = accepted_swap()
    (tab, di) = (ann.open_tab("/offers/{swap}"), housemate_of(ann, "Di"))
    tab.set_network(:late_request(2s))
    tab.click("Handed over")
    hand_over(di, swap)
    wait(10s)
    expect buttons(tab) == ["Not handed over yet"] and to_hand_over(di).is_empty()
    shown = tab.screen()
    tab.reload()
    expect tab.screen() == shown  // A reload would clear any error.
  })
}

test "a double click hands over just one trade, and doesn't put it back" {
  set_time_limit(2m)
  play(() => {
    (ann, bo, swap) = accepted_swap()
    gift = trade(ann, bo, Terms { gives: lot(1, :salmon) })
    tab = ann.open_tab(if each(false, true) { "/offers/{swap}" } else { "/offers" })
    tab.double_click(css("article:first-of-type button"))
    wait(5s)
    expect to_hand_over(ann) == [gift]
  })
}

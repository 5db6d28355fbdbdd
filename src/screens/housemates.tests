// The people on the Household screen: inviting one, joining, leaving and removing.
import test_tabs { css }
import server/scenarios { becomes_true, stored_rows, wait }
import ../helpers/accounts { joined }
import ../helpers/fixtures { ann_and_bo }
import ../helpers/freezers { count_of, put_away }
import ../helpers/homes { household, housemate_of, move_in, move_out }
import ../households
import ../main { play }

with scenarios, test_tabs

test "Ann invites Cy, who joins and later leaves" {
  play(() => {
    (hers, his) = (household("Ann").open_tab("/household"), joined("Cy").open_tab("/household"))
    hers.type("A housemate's email", "cy@example.com")
    hers.click("Invite")
    expect hers.is_visible("Cancel the invitation to cy@example.com")
    expect becomes_true(10s, () => his.is_visible("Join Ann's house"))
    scenarios.wait(1s)
    his.click("Join Ann's house")
    expect his.texts(css(".housemate")) == ["Ann", "Cy (you)"]

    his.click("Leave this household")
    his.click("Yes, leave")
    expect his.is_visible("Set up your household")
    expect becomes_true(5s, () => hers.texts(css("li .housemate, li small")) == ["Ann (you)"])
  })
}

test "Ann is asked before she removes Di, whose open screen then has no household" {
  set_time_limit(2m)
  play(() => {
    ann = household("Ann", foods: [(:salmon, 50), (:moose, 3)])
    (dis, anns) = (housemate_of(ann, "Di").open_tab("/"), ann.open_tab("/household"))
    anns.click("Remove Di")
    expect anns.is_visible("Remove Di?")
    expect anns.is_visible("It takes a new invitation to come back.")
    anns.click("Cancel")
    wait(3s)
    expect anns.texts(css(".housemate")) == ["Ann (you)", "Di"] and dis.is_visible("Your freezer")

    anns.click("Remove Di")
    anns.click("Yes, remove")
    expect anns.texts(css(".housemate")) == ["Ann (you)"] and count_of(ann, :salmon) == 50
    expect becomes_true(5s, () => dis.is_visible("Set up your household"))
  })
}

test "two people leave at once, and the last is warned before the freezer is erased" {
  play(() => {
    (ann, _) = ann_and_bo()
    cy = housemate_of(ann, "Cy")
    (hers, his) = (ann.open_tab("/household"), cy.open_tab("/household"))
    for tab in [hers, his] { tab.click("Leave this household") }
    for tab in [his, hers] { tab.click("Yes, leave") }
    expect count_of(ann, :salmon) == 30
    expect hers.screen().contains("Someone has just joined or left, so nothing was changed.")

    hers.click("Leave this household")
    expect hers.is_visible("Nobody else is in it, so its freezer will be erased.")
    hers.click("Yes, leave")
    expect hers.is_visible("Set up your household") and stored_rows("freezers").size == 1
  })
}

// Housemates come and go while the question is open, or while the answer is on its way.
test "leaving does just what its warning said, or nothing" {
  set_time_limit(3m)
  (when_asked, when_saved, is_late) = (each(0..=2), each(0..=2), each(false, true))
  play(() => {
    (ann, names) = (household("Ann"), ["Cy", "Di"])
    guests = names.map(name => joined(name))
    put_away(ann, :salmon, 30, 2)
    for i in 0..when_asked { move_in(ann, guests[i], names[i]) }
    tab = ann.open_tab("/household")
    tab.click("Leave this household")
    was_warned = tab.is_visible("Nobody else is in it, so its freezer will be erased.")
    expect was_warned == (when_asked == 0)

    if is_late {
      tab.set_network(:late_request(5s))
      tab.click("Yes, leave")
    }

    for i in when_asked..when_saved { move_in(ann, guests[i], names[i]) }
    for i in when_saved..when_asked { move_out(ann, names[i]) }
    scenarios.wait(10s)
    if not is_late { tab.click("Yes, leave") }

    has_left = ann.post_call(Server.households.mine()).status() == 403
    expect has_left == (was_warned == (when_saved == 0))
    expect stored_rows("freezers").is_empty() == (has_left and was_warned)
  })
}

// The Neighbors screen, the suggestions on Matches, and the offer that either leads to.
import test_tabs { css }
import server/scenarios { becomes_true }
import ../helpers/fixtures { ann_and_bo }
import ../helpers/freezers { put_away, recount }
import ../helpers/homes { household }
import ../helpers/trades { salmon_for_berries }
import ../main { play }
import ../offers

with scenarios, test_tabs

test "the list shows spares and shortages, follows a recount, and finds a food" {
  play(() => {
    (ann, bo) = ann_and_bo()
    put_away(household("Al"), :moose, 13, 1)
    tab = ann.open_tab("/neighbors")
    expect tab.texts(css("td:first-child b")) == ["Al's house", "Bo's house"]
    expect tab.texts(css("td:nth-child(2)")) == ["Moose × 3", "Blueberries × 7"]
    expect tab.texts(css("td:nth-child(3)")) == ["Nothing", "Salmon × 8"]

    recount(bo, :salmon, 9)
    expect becomes_true(5s, () => tab.is_visible("Salmon × 1"))
    tab.type("Find a food or name", "moose")
    expect becomes_true(2s, () => tab.texts(css("td:first-child b")) == ["Al's house"])
  })
}

test "matches are grouped, largest first, and one leads to its offer" {
  play(() => {
    ((ann, bo), cy, di) = (ann_and_bo(), household("Cy"), household("Di"))
    put_away(cy, :salmon, 9, 1)
    put_away(di, :salmon, 0, 3)
    put_away(household("Ed"), :blueberries, 12, 1)
    tab = ann.open_tab("/matches")
    expect tab.texts(css("article h3")) == ["Bo's house", "Ed's house", "Di's house", "Cy's house"]
    expect tab.texts(css(".lot")) == [
      "Salmon × 6",
      "Blueberries × 6",
      "Blueberries × 2",
      "Salmon × 10",
      "Salmon × 1",
    ]

    tab.click("Ask for this")
    expect tab.texts(css(".lasts")) == ["Lasts 4 → 6 weeks"]
    tab.click("Cancel")
    tab.click("Propose this swap")
    expect tab.texts(css(".lasts")) == ["Lasts 15 → 12 weeks", "Lasts 4 → 10 weeks"]
    tab.type("Packages to give", "8")
    tab.type("A note, if you like", "Sunday?")
    tab.click("Send the offer")
    expect tab.is_visible("You proposed a swap to Bo's house")
    [received] = bo.send(Server.offers.list()) else panic("there should be one offer")
    expect received.terms == salmon_for_berries(8, 6).flipped() and received.note == "Sunday?"
  })
}

test "six gifts show at first and the rest on request, and the first leads to its offer" {
  set_time_limit(2m)
  play(() => {
    ann = household("Ann", foods: [(:salmon, 50)])
    for packages in reverse 12..=19 { _ = household("Has{packages}", foods: [(:salmon, packages)]) }
    tab = ann.open_tab("/matches")
    gifts: List<Text> = [8, 7, 6, 5, 4, 3, 2, 1].map(packages => "Salmon × {packages}")
    expect tab.texts(css("h2")) == ["Your plan", "Neighbors you could help"]
    expect tab.texts(css(".lot")) == gifts[..6]
    tab.click("Show more")
    expect tab.texts(css(".lot")) == gifts and not tab.is_visible("Show more")

    tab.click(css("article:first-of-type a", text: "Offer this gift"))
    expect tab.is_visible("Make an offer to Has12's house") and tab.value("Packages to give") == "8"
    expect tab.texts(css(".lasts")) == ["Lasts 50 → 42 weeks"]
    expect not tab.screen().contains("barter")
  })
}

test "a household writes its own offer, and is told what's wrong with it" {
  play(() => {
    tab = ann_and_bo().0.open_tab("/neighbors")
    tab.click("Trade with Bo's house")
    tab.click("Send the offer")
    expect tab.is_visible("Choose one food for a gift, or two different foods for a swap.")
    expect tab.texts(css("option")).has("Salmon (2 lb fillet): 10 spare, 8 needed")
    tab.type("Food to give", "salmon")
    expect tab.value("Packages to give") == "8"
    tab.type("Packages to give", "11")
    expect tab.is_visible("You can spare only 10 packages of salmon.")
    tab.type("Packages to give", "10")
    tab.click("Send the offer")
    expect tab.is_visible("You offered Bo's house a gift") and tab.is_visible("Salmon × 10")
  })
}

test "a swap with a bad amount isn't previewed or sent as a gift" {
  play(() => {
    (ann, _) = ann_and_bo()
    tab = ann.open_tab("/matches")
    tab.click("Propose this swap")
    tab.type("Packages to get", each("", "0", "99999999999999999999"))
    expect tab.count(css(".lot")) != 1
    tab.click("Send the offer")
    expect ann.send(Server.offers.list()).is_empty()
  })
}

test "the first household in a place is told so" {
  play(() => {
    expect household("Ann").open_tab("/neighbors").is_visible("You're the first here")
  })
}

test "a household is told what its spares and shortages can give away" {
  play(() => {
    ann = if each(false, true) { ann_and_bo().0 } else { household("Ann") }
    expect ann.open_tab("/neighbors").has_text(
      css("hgroup"),
      "Someone who watches yours for some weeks may be able to work out how much you have and eat.",
    )
  })
}

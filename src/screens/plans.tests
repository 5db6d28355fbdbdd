// "Your plan", as it's drawn at the top of Matches.
import test_tabs { BrowserTab, css }
import server/scenarios { TestClient, becomes_true, checkpoint, wait }
import ../../share/helpers { lot }
import ../../share/terms { Terms }
import ../answers
import ../helpers/fixtures { bethel, only_blueberries }
import ../helpers/freezers { recount }
import ../helpers/homes { household, housemate_of }
import ../helpers/mailboxes { mails_since }
import ../helpers/sent_plans { make_and_withdraw, offers_of }
import ../helpers/trades { offer_to }
import ../main { play }
import ../offers

with scenarios, test_tabs

const first_rows: List<Text> = [
  "Bo's house: Give Salmon × 12, get Moose × 12",
  "Bo's house: Give Salmon × 8, get Blueberries × 8",
  "Cy's house: Give Salmon × 3, get Moose × 3",
  "Di's house: Ask for Blueberries × 5",
]

const no_trades = "There are no trades in your plan right now."
const cut_short = "This plan was cut short by the limit of 20 offers in 24 hours."

fn rows_on(tab: BrowserTab) -> List<Text> {
  (names, deals) = (tab.texts(css(".trades b")), tab.texts(css(".trades span")))
  List.filled_by(names.size, i => "{names[i]}: {deals[i]}")
}

// A line for each shortage, and then one for each spare.
fn figures_on(tab: BrowserTab) -> List<Text> {
  tab.texts(css(".plan td")).chunks(5).map(cells => cells.join(" | "))
    + tab.texts(css(".spares-left .badge"))
}

test "the plan is above the suggestions, with its trades in order and what they'd do" {
  play(() => {
    tab = bethel().0.open_tab("/matches")
    expect tab.texts(css("h2"))
      == ["Your plan", "Swaps that help you both", "Neighbors who could help you"]
    expect tab.texts(css(".plan th"))
      == ["Food", "Offers bring", "Plan brings", "Still missing", "Lasts"]
    needs: List<Text> = [
      "Moose | 0 | 15 | 2 | 3 → 18 weeks",
      "Blueberries | 0 | 13 | None | 7 → 20 weeks",
    ]
    expect rows_on(tab) == first_rows and figures_on(tab) == needs + ["Salmon × 7"]
    expect not tab.is_checked("Give away what's left") and not tab.is_visible(cut_short)

    tab.click("Give away what's left")
    expect rows_on(tab) == first_rows + ["Cy's house: Give Salmon × 7"]
    expect figures_on(tab) == needs + ["No salmon"]
    tab.reload()
    expect not tab.is_checked("Give away what's left") and rows_on(tab) == first_rows
  })
}

test "an open screen follows a neighbor's offer and recount" {
  play(() => {
    (ann, _, _, di) = bethel()
    tab = ann.open_tab("/matches")
    _ = offer_to(di, "Ann", Terms { gives: lot(9, :blueberries) })
    expect becomes_true(5s, () => rows_on(tab).size == 3)
    expect figures_on(tab)[1] == "Blueberries | 9 | 4 | None | 7 → 20 weeks"

    recount(di, :blueberries, 28)
    expect becomes_true(5s, () => rows_on(tab).size == 4)
    expect rows_on(tab) == first_rows[..3] + ["Bo's house: Ask for Blueberries × 2"]
    expect figures_on(tab)[1] == "Blueberries | 0 | 10 | 3 | 7 → 17 weeks"
  })
}

test "a plan that the day's limit cuts short says so, even if that leaves no trades" {
  (made, rows) = each((16, 4), (18, 2), (20, 0))
  play(() => {
    ann = bethel().0
    make_and_withdraw(ann, made)
    tab = ann.open_tab("/matches")
    expect rows_on(tab) == first_rows[..rows]
    expect tab.is_visible(cut_short) == (rows < 4) and tab.is_visible(no_trades) == (rows == 0)
    expect figures_on(tab).size == 3
  })
}

test "a household with an empty freezer has a plan with no trades and no figures" {
  play(() => {
    tab = household("Ann").open_tab("/matches")
    expect tab.is_visible(no_trades) and figures_on(tab).is_empty()
    expect tab.is_visible("No matches right now")
  })
}

// ## Leaving neighbors out

const rows_without_bo: List<Text> = [
  "Cy's house: Give Salmon × 3, get Moose × 3",
  "Di's house: Ask for Blueberries × 13",
]

fn leave_out(tab: BrowserTab, name: Str) {
  tab.type("Leave a neighbor out", name)
  tab.click(css("[role=option]", text: "{name}'s house"))
}

fn left_out_on(tab: BrowserTab) -> List<Text> { tab.texts(css(".left-out b, .left-out small")) }

test "a neighbor can be left out and put back, and a reload forgets that" {
  play(() => {
    tab = bethel().0.open_tab("/matches")
    expect left_out_on(tab).is_empty()
    suggestions = tab.texts(css("article"))
    leave_out(tab, "Bo")
    expect rows_on(tab) == rows_without_bo and tab.texts(css("article")) == suggestions
    expect figures_on(tab)[0] == "Moose | 0 | 3 | 14 | 3 → 6 weeks"
    expect left_out_on(tab) == ["Bo's house", "You left them out. They aren't told."]
    tab.click("Leave a neighbor out")
    expect tab.texts(css("[role=option]")) == ["Cy's house", "Di's house"]
    tab.press("escape")

    if each(false, true) { tab.reload() } else { tab.click("Put back Bo's house") }
    expect rows_on(tab) == first_rows and left_out_on(tab).is_empty()
  })
}

test "a neighbor who declined is named with the reason, and can be put back" {
  play(() => {
    (ann, bo, _, _) = bethel()
    bo.send(Server.answers.decline(offer_to(ann, "Bo", Terms { gives: lot(1, :salmon) })))
    tab = ann.open_tab("/matches")
    expect rows_on(tab) == rows_without_bo
    expect left_out_on(tab)
      == ["Bo's house", "They declined an offer that you sent in the last 14 days."]
    tab.click("Put back Bo's house")
    expect rows_on(tab) == first_rows
  })
}

test "a neighbor with open offers can't be put back, and each offer has a link" {
  play(() => {
    (ann, _, _, di) = bethel()
    id = offer_to(di, "Ann", Terms { gives: lot(9, :blueberries) })
    _ = offer_to(ann, "Di", Terms { gives: lot(2, :salmon) })
    recount(di, :blueberries, 28)
    tab = ann.open_tab("/matches")
    expect left_out_on(tab) == [
      "Di's house",
      "You have open offers with them:",
      "Give Salmon × 2",
      "Get Blueberries × 9 can't go ahead right now, so it isn't counted.",
    ]

    expect not tab.is_visible("Put back Di's house")
    tab.click("Get Blueberries × 9")
    expect tab.address() == "/offers/{id}"
  })
}

// ## Sending

const note_field = "A note for every offer, if you like"
const has_changed = "Your plan has changed, so nothing was sent."

fn shows_reminder(tab: BrowserTab) -> Bool { tab.screen().contains("limit the barter") }

fn notes_of(client: TestClient) -> List<Text> {
  client.send(Server.offers.list()).map(it => it.note)
}

test "one press sends the plan once, whatever the network does, and leaves its figures" {
  play(() => {
    ann = bethel().0
    (tab, since) = (ann.open_tab("/matches"), checkpoint())
    expect shows_reminder(tab)
    tab.type(note_field, "Saturday?")
    tab.set_network(each(:ok, :lost_reply(1), :repeat(5s)))
    tab.click("Send the plan")
    expect becomes_true(30s, () => tab.is_visible("Sent 4 offers."))
    expect mails_since(since) == [0, 2, 1, 1] and notes_of(ann) == List.filled(4, "Saturday?")

    expect tab.is_visible(no_trades) and tab.is_disabled("Send the plan")
    expect tab.value(note_field) == "" and not shows_reminder(tab)
    expect figures_on(tab) == [
      "Moose | 15 | 0 | 2 | 3 → 18 weeks",
      "Blueberries | 13 | 0 | None | 7 → 20 weeks",
      "Salmon × 7",
    ]

    expect tab.texts(css(".left-out b")) == ["Bo's house", "Cy's house", "Di's house"]
    expect tab.count(css(".left-out a")) == 4
  })
}

test "the plan that our choices give is sent at the first press, and they last after it" {
  play(() => {
    (ann, _, _, di) = bethel()
    tab = ann.open_tab("/matches")
    leave_out(tab, "Bo")
    tab.click("Give away what's left")
    recount(di, :blueberries, 47)
    wait(5s)
    tab.click("Send the plan")
    expect offers_of(ann)
      == ["Cy: 3 salmon for 3 moose", "Di: ask 13 blueberries", "Cy: give 13 salmon"]
    expect tab.is_visible(no_trades) and tab.is_visible("Put back Bo's house")
  })
}

test "a plan that has changed isn't sent, and the new one keeps our choices and our note" {
  is_drawn_first = each(false, true)
  play(() => {
    (ann, _, cy, _) = bethel()
    (tab, since) = (ann.open_tab("/matches"), checkpoint())
    leave_out(tab, "Di")
    tab.click("Give away what's left")
    tab.type(note_field, "Saturday?")
    new_rows = first_rows[..2] + [
      "Cy's house: Give Salmon × 2, get Moose × 2",
      "Bo's house: Ask for Blueberries × 2",
      "Cy's house: Give Salmon × 8",
    ]

    if is_drawn_first {
      recount(cy, :moose, 22)
      expect becomes_true(5s, () => rows_on(tab) == new_rows)
      wait(1s)
      tab.click("Send the plan")
    } else {
      tab.set_network(:late_request(1s))
      tab.click("Send the plan")
      recount(cy, :moose, 22)
    }

    expect becomes_true(10s, () => tab.screen().contains(has_changed))
    expect offers_of(ann).is_empty() and mails_since(since) == [0, 0, 0, 0]
    expect rows_on(tab) == new_rows and tab.value(note_field) == "Saturday?"
    expect tab.is_checked("Give away what's left") and tab.is_visible("Put back Di's house")

    tab.click("Send the plan")
    expect notes_of(ann) == List.filled(5, "Saturday?") and not tab.screen().contains(has_changed)
  })
}

test "someone whose housemate has just sent the plan is told so, and keeps their note" {
  play(() => {
    ann = bethel().0
    al = housemate_of(ann, "Al")
    (hers, his) = (ann.open_tab("/matches"), al.open_tab("/matches"))
    hers.type(note_field, "Saturday?")
    hers.set_network(:late_request(1s))
    hers.click("Send the plan")
    his.click("Send the plan")
    expect becomes_true(10s, () => hers.screen().contains(has_changed))
    expect hers.is_visible(no_trades) and hers.value(note_field) == "Saturday?"
    expect notes_of(ann) == List.filled(4, "")
  })
}

test "a plan of gifts has no reminder about barter, and a note that's too long stops it" {
  play(() => {
    ann = only_blueberries()
    tab = ann.open_tab("/matches")
    expect rows_on(tab) == ["Cy's house: Ask for Blueberries × 6"] and not shows_reminder(tab)
    tab.type(note_field, "a".repeat(501))
    tab.click("Send the plan")
    expect tab.is_visible("Keep the note to 500 characters.") and offers_of(ann).is_empty()
  })
}

import tasks
import server/backend { fake_user }
import server/scenarios {
  TestClient, anonymous, checkpoint, kill, move_clock, start, stored_rows, wait,
}
import ../share/helpers { lot }
import ../share/terms { Terms }
import ./answers
import ./helpers/accounts { set_disabled, signed_in }
import ./helpers/fixtures { accepted_swap, cys_household, swap_on_offer, unaccepted_offers }
import ./helpers/freezers { counts_of }
import ./helpers/homes { Departure, change_details, housemate_of, move_out, start_household }
import ./helpers/rows { add_household, change_as, midday }
import ./helpers/trades { hand_over, put_back, to_hand_over, trade }
import ./main { play }
import ./offer { Offer }

with scenarios

fn traded(client: TestClient) -> List<Text> { traded_among(client.send(Server.offers.list())) }

fn traded_among(listed: [OfferView]) -> List<Text> {
  listed.filter(it => it.stage == :accepted and not it.is_to_hand_over).map(it => it.id)
}

fn contacts(client: TestClient) -> List<Text?> {
  client.send(Server.handovers.list()).map(it => it.partner_contact)
}

test "accepting puts a trade on both households' lists, with how to reach each other" {
  play(() => {
    ((ann, bo, swap), cy) = (swap_on_offer(), cys_household())
    expect [ann, bo, cy].all(it => to_hand_over(it).is_empty())

    bo.send(Server.answers.accept(swap))
    for client in [ann, bo] {
      expect to_hand_over(client) == [swap] and traded(client).is_empty()
    }

    expect contacts(ann) == ["Channel 68"] and contacts(bo) == ["555-0101"]
    expect counts_of([ann, bo], [:salmon, :moose]) == [38, 15, 12, 20]
      and to_hand_over(cy).is_empty()
  })
}

test "the offer that was made first comes first, whichever was accepted first" {
  play(() => {
    ((ann, bo, swap), cy) = (swap_on_offer(), cys_household())
    move_clock(1h)
    gift = trade(ann, cy, Terms { gives: lot(5, :salmon) })
    bo.send(Server.answers.accept(swap))
    expect to_hand_over(ann) == [swap, gift] and to_hand_over(cy) == [gift]
  })
}

// ## Marking a trade

test "handing over is saved for the whole household, and changes nothing else" {
  play(() => {
    (ann, bo, swap) = accepted_swap()
    di = housemate_of(ann, "Di")
    wait(1m)
    (since, bos_offers) = (checkpoint(), bo.send(Server.offers.list()))
    other_rows = stored_rows("freezers") + stored_rows("offers")
    hand_over(ann, swap)
    if each(false, true) {
      kill()
      start([])
    }

    for client in [ann, di] {
      expect traded(client) == [swap] and to_hand_over(client).is_empty()
    }

    expect counts_of([ann, bo], [:salmon, :moose]) == [38, 15, 12, 20]
    expect to_hand_over(bo) == [swap] and bo.send(Server.offers.list()) == bos_offers

    put_back(di, swap)
    wait(1m)
    expect to_hand_over(ann) == [swap] and since.outgoing_calls("MAIL").is_empty()
    expect stored_rows("freezers") + stored_rows("offers") == other_rows
  })
}

test "a trade that's put back shows the current details" {
  play(() => {
    (ann, bo, swap) = accepted_swap()
    hand_over(ann, swap)
    move_clock(24h)
    change_details(bo, contact: "555-0102")
    put_back(ann, swap)
    expect to_hand_over(ann) == [swap] and traded(ann).is_empty() and contacts(ann) == ["555-0102"]
  })
}

test "asking for what's already so does nothing" {
  play(() => {
    (ann, _, swap) = accepted_swap()
    put_back(ann, swap)
    expect to_hand_over(ann) == [swap]
    for _ in 0..2 { hand_over(ann, swap) }
    expect to_hand_over(ann).is_empty() and traded(ann) == [swap]
  })
}

test "two housemates hand over at the same moment, and neither gets an error" {
  set_time_limit(2m)
  play(() => {
    (ann, bo, swap) = accepted_swap()
    marking = Server.handovers.mark(swap, is_handed_over: true)
    racing = [ann.new_call(marking), housemate_of(ann, "Di").new_call(marking)]
    simulate(only: [], () => {
      expect tasks.map(racing, call => call.send().status()) == [200, 200]
    })

    expect traded(ann) == [swap] and to_hand_over(ann).is_empty() and to_hand_over(bo) == [swap]
  })
}

test "an outsider is refused just as for an offer that doesn't exist" (is_handed_over: Bool) {
  play(() => {
    ((ann, bo, swap), cy) = (accepted_swap(), cys_household())
    hand_over(ann, swap)
    rows = stored_rows("handovers")
    for id in [swap, "no-such-offer"] {
      marking = Server.handovers.mark(id, is_handed_over)
      expect cy.send(marking) fails e
        and e.kind is :not_found
        and e.message == "Your household has no such offer."
      expect signed_in("admin").send(marking) fails e and e.code == "no_household"
      expect anonymous().send(marking) fails e and e.kind is :signed_out
    }

    expect stored_rows("handovers") == rows and to_hand_over(bo) == [swap]
  })
}

test "an offer that isn't accepted can't be marked" (is_handed_over: Bool) {
  play(() => {
    (ann, bo, ids) = unaccepted_offers()
    for client in [ann, bo] {
      listed = client.send(Server.offers.list())
      for id in ids {
        expect client.send(Server.handovers.mark(id, is_handed_over)) fails e
          and e.message == "This offer hasn't been accepted, so there's nothing to hand over."
      }

      expect client.send(Server.offers.list()) == listed and to_hand_over(client).is_empty()
    }
  })
}

test "the list stays with the household when its people come and go" {
  play(() => {
    (ann, _, swap) = accepted_swap()
    di = housemate_of(ann, "Di")
    move_out(di, "Ann")
    expect hand_over(ann, swap) fails e and e.code == "no_household"
    start_household(ann, "Ann", "Nome")
    expect hand_over(ann, swap) fails e and e.kind is :not_found
    expect to_hand_over(di) == [swap] and to_hand_over(ann).is_empty()
  })
}

// No scene can save such an offer, so this calls the exports themselves.
test "a trade that was accepted before there were lists starts as traded, and can be put on one" {
  var db = State {}
  for who in ["ann", "bo"] { add_household(edit db, who, name: who) }
  db.offers.insert("swap", Offer {
    proposer_id: "anns",
    recipient_id: "bos",
    terms: Terms { gives: lot(12, :salmon), gets: lot(12, :moose) },
    note: "",
    made_at: midday() - 24h,
    status: :accepted,
  })

  expect groups_in(db, "ann") == ([], ["swap"]) and groups_in(db, "bo") == ([], ["swap"])

  change_as(
    edit db,
    "bo",
    (user, draft, _) => mark(user, edit draft, "swap", is_handed_over: false),
  )
  expect groups_in(db, "ann") == ([], ["swap"]) and groups_in(db, "bo") == (["swap"], [])
}

// What someone has to hand over, and then what they've traded.
fn groups_in(db: State, who: Str) -> (List<Text>, List<Text>) {
  user = fake_user(who)
  (list(user, db, midday()).map(it => it.id), traded_among(offers.list(user, db, midday())))
}

// ## Contact details end as they do for any trade

test "a trade stays on the list after 720 hours, but its contact details don't" {
  play(() => {
    (_, _, swap) = accepted_swap()
    move_clock(719h)
    expect contacts(signed_in("Ann")) == ["Channel 68"]
    for later in [1h, 24h * 700] {
      move_clock(later)
      for client in [signed_in("Ann"), signed_in("Bo")] {
        expect to_hand_over(client) == [swap] and contacts(client) == [none]
        hand_over(client, swap)
        put_back(client, swap)
        expect to_hand_over(client) == [swap] and contacts(client) == [none]
      }
    }
  })
}

test "a trade stays on the list when the other household has gone, but its details don't" (
  departure: Departure,
) {
  play(() => {
    (ann, bo, swap) = accepted_swap()
    match departure {
      :moves_away => change_details(bo, community: "Nome")
      :leaves => move_out(bo, "Bo")
      :is_disabled => set_disabled("Bo", true)
    }

    expect to_hand_over(ann) == [swap] and contacts(ann) == [none]
    hand_over(ann, swap)
    expect traded(ann) == [swap]
    put_back(ann, swap)
    expect to_hand_over(ann) == [swap] and contacts(ann) == [none]
  })
}

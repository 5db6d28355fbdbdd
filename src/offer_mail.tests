import server/scenarios { checkpoint, last_as_reply, wait }
import ../share/helpers { lot }
import ../share/terms { Terms }
import ./answers
import ./helpers/accounts { joined }
import ./helpers/fixtures { ann_and_bo }
import ./helpers/homes { household_id_of, housemate_of, move_out, start_household }
import ./helpers/mailboxes { mails_since }
import ./helpers/trades { offer_to, salmon_for_berries }
import ./main { play }
import ./offers

test "each housemate hears of an offer, and its proposer hears that it's accepted" with scenarios {
  play(() => {
    (ann, bo) = ann_and_bo()
    _ = housemate_of(bo, "Cy")
    since = checkpoint()
    id = offer_to(ann, "Bo", salmon_for_berries(8, 6))
    expect mails_since(since) == [0, 1, 1, 0]

    bo.send(Server.answers.accept(id))
    expect mails_since(since) == [1, 1, 1, 0]
    to_ann = last_as_reply(since.outgoing_calls("MAIL Ann@example.com"))
    expect to_ann.contains("Your offer was accepted.")
      and to_ann.contains("https://app.example/offers/{id}")
  })
}

test "one person can't flood a neighbor with offers by starting household after household"
    with scenarios {
  set_time_limit(2m)
  play(() => {
    ((ann, bo), cy) = (ann_and_bo(), joined("Cy"))
    asking = Server.offers.propose(household_id_of(bo, "Ann"), Terms { gets: lot(1, :salmon) }, "")
    since = checkpoint()
    for _ in 0..5 {
      start_household(cy, "Cy", "Bethel") catch _ { break }
      for _ in 0..20 { cy.send(Server.answers.withdraw(cy.send(asking))) }
      move_out(cy, "Cy")
    }

    wait(1m)
    expect ann.send(Server.offers.list()).size == 60 and mails_since(since) == [60, 0, 0, 0]
  })
}

import server/scenarios { Checkpoint, checkpoint, last_as_reply, wait }
import ../share/terms { Terms }
import ./account { joined }
import ./answers
import ./freezer { lot }
import ./households { start_household }
import ./housemates { move_in, move_out }
import ./main { play }
import ./neighbors { ann_and_bo }
import ./offers { id_of, offer_to, salmon_for_berries }

fn mail_counts(since: Checkpoint) -> List<Int> {
  ["Ann", "Bo", "Cy"].map(name => Int(since.outgoing_calls("MAIL {name}@example.com").size))
}

test "each housemate hears of an offer, and its proposer hears that it's accepted" with scenarios {
  play(() => {
    (ann, bo) = ann_and_bo()
    move_in(bo, joined("Cy"), "Cy")
    since = checkpoint()
    id = offer_to(ann, "Bo", salmon_for_berries(8, 6))
    wait(20s)
    expect mail_counts(since) == [0, 1, 1]

    bo.send(Server.answers.accept(id))
    wait(20s)
    expect mail_counts(since) == [1, 1, 1]
    to_ann = last_as_reply(since.outgoing_calls("MAIL Ann@example.com"))
    expect to_ann.contains("Your offer was accepted.")
      and to_ann.contains("https://app.example/offers/{id}")
  })
}

test "one person can't flood a neighbor with offers by starting household after household"
    with scenarios {
  set_time_limit(2m)
  play(() => {
    ((ann, bo), cy) = (ann_and_bo(), joined("Cy"))
    asking = Server.offers.propose(id_of(bo, "Ann"), Terms { gets: lot(1, :salmon) }, "")
    since = checkpoint()
    for _ in 0..5 {
      start_household(cy, "Cy", "Bethel") catch _ { break }
      for _ in 0..20 { cy.send(Server.answers.withdraw(cy.send(asking))) }
      move_out(cy, cy)
    }

    wait(1m)
    expect ann.send(Server.offers.list()).size == 60 and mail_counts(since) == [60, 0, 0]
  })
}

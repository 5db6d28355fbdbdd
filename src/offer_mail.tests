import server/scenarios { Checkpoint, checkpoint, last_as_reply, wait }
import ./account { joined }
import ./answers
import ./housemates { move_in }
import ./main { play }
import ./neighbors { ann_and_bo }
import ./offers { offer_to, salmon_for_berries }

fn mail_counts(since: Checkpoint) -> List<Int> {
  ["Ann", "Bo", "Cy"].map(name => Int(since.outgoing_calls("MAIL {name}@example.com").size))
}

test "each housemate hears of an offer, and its proposer hears that it's accepted" with scenarios {
  play(() => {
    (ann, bo) = ann_and_bo()
    move_in(bo, joined("Cy"), "Cy")
    since = checkpoint()
    id = offer_to(ann, "Bo", salmon_for_berries(8, 6))
    wait(20s)
    expect mail_counts(since) == [0, 1, 1]

    bo.send(Server.answers.accept(id))
    wait(20s)
    expect mail_counts(since) == [1, 1, 1]
    to_ann = last_as_reply(since.outgoing_calls("MAIL Ann@example.com"))
    expect to_ann.contains("Your offer was accepted.")
      and to_ann.contains("https://app.example/offers/{id}")
  })
}

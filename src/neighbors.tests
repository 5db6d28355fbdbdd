import server/scenarios
import ./answers
import ./helpers/accounts { joined }
import ./helpers/fixtures { ann_and_bo }
import ./helpers/homes { household }
import ./helpers/trades { offer_to, salmon_for_berries }
import ./main { play }

with scenarios

test "neighbors are the other households in the same place, however it's spelled" {
  play(() => {
    ann = household("Ann", community: "St. Mary's")
    _ = (household("Bo", community: "st marys"), household("Cy", community: "Nome"))
    expect ann.send(Server.neighbors.list()).map(it => it.name) == ["Bo's house"]
    expect joined("mal").send(Server.neighbors.list()) fails e and e.code == "no_household"
  })
}

test "a comma, a bracket or a pasted invisible space doesn't cut a household off" {
  play(() => {
    ann = household("Ann", community: "Clark's Point")
    _ = household("Bo", community: each("Clark`s Point", "Clarks Point,", "(Clarks Point)\u{200b}"))
    expect ann.send(Server.neighbors.list()).map(it => it.name) == ["Bo's house"]
  })
}

test "a match is hidden from both households while it's on offer" {
  play(() => {
    (ann, bo) = ann_and_bo()
    expect ann.send(Server.neighbors.matches()).map(it => it.terms) == [salmon_for_berries(6, 6)]
    id = offer_to(ann, "Bo", salmon_for_berries(2, 2))
    expect ann.send(Server.neighbors.matches()).is_empty()
    expect bo.send(Server.neighbors.matches()).is_empty()
    bo.send(Server.answers.accept(id))
    expect ann.send(Server.neighbors.matches()).map(it => it.terms) == [salmon_for_berries(4, 4)]
  })
}

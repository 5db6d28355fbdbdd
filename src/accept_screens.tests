// What it takes to accept an offer on a screen that has changed since it was opened.
import test_tabs { BrowserTab, css }
import server/scenarios { TestClient, kill, start, wait }
import ../share/terms { Terms }
import ./answers
import ./freezer { lot }
import ./handovers { counts, stocked }
import ./main { play }
import ./offers { offer_to }

with scenarios, test_tabs

fn moose_for_salmon(bo: TestClient, moose: Int, salmon: Int) -> Text {
  offer_to(bo, "Ann", Terms { gives: lot(moose, :moose), gets: lot(salmon, :salmon) })
}

// Ann has Offers open, and Bo replaces the offer that she's reading. Returns his new offer's id
// too.
fn replaced_offer() -> (TestClient, TestClient, BrowserTab, Text) {
  ann = stocked("Ann", [(:salmon, 50), (:moose, 3)])
  bo = stocked("Bo", [(:salmon, 0), (:moose, 32)])
  first = moose_for_salmon(bo, 12, 12)
  tab = ann.open_tab("/offers")
  bo.send(Server.answers.withdraw(first))
  (ann, bo, tab, moose_for_salmon(bo, 1, 30))
}

test "Accept doesn't take an offer that has replaced the one that was read" {
  set_time_limit(2m)
  play(() => {
    (ann, bo, tab, _) = replaced_offer()
    wait(each(1s, 1h))
    if each(false, true) { tab.double_click("Accept") } else { tab.click("Accept") }
    wait(5s)
    expect counts(ann, bo) == [50, 3, 0, 32]
  })
}

type Neighbor = bo | cy
type Shape = swap | gift | request
type Few = Int where 1 <= it <= 9

data Made { from: Neighbor, shape: Shape, salmon: Few, moose: Few }

// From Ann's side.
fn Made.terms(self) -> Terms {
  Terms {
    gives: if @shape == :gift { none } else { lot(@salmon, :salmon) },
    gets: if @shape == :request { none } else { lot(@moose, :moose) },
  }
}

type Event = offer(Made) | outage(Made) | restart | hide | hour | reload | leave_and_return
type Events = List<Event> where it.size <= 5

data Waiting { id: Text, made: Made, is_late: Bool }

// Makes the offer, in place of any like it. The newest is listed first, as it is on the screen.
fn put_offer(edit waiting: List<Waiting>, neighbors: [TestClient], made: Made, is_late: Bool) {
  proposer = neighbors[Int(made.from)]
  if waiting.find_where(it => it.made.from == made.from and it.made.shape == made.shape)
      is some(i) {
    proposer.send(Server.answers.withdraw(waiting.remove(i).id))
  }

  waiting.insert(0, Waiting {
    id: offer_to(proposer, "Ann", made.terms().flipped()),
    made,
    is_late,
  })
}

fn accepted_ids(client: TestClient) -> List<Text> {
  client.send(Server.offers.list()).filter(it => it.stage == :accepted).map(it => it.id)
}

test "one press accepts just the offers that were there when Offers was opened" (
  first: Made,
  events: Events,
  last: Made,
  which: Few,
) {
  set_time_limit(5m)
  is_last_pressed = each(true, false)
  play(() => {
    ann = stocked("Ann", [(:salmon, 50), (:moose, 3)])
    neighbors = Neighbor.all.map(it => stocked(it.name, [(:moose, 32)]))
    var waiting = List<Waiting>()
    put_offer(edit waiting, neighbors, first, is_late: false)
    tab = ann.open_tab("/offers")
    for event in events + [:offer(last)] {
      match event {
        :offer(made) => put_offer(edit waiting, neighbors, made, is_late: true)
        :outage(made) => {
          tab.set_network(:offline)
          put_offer(edit waiting, neighbors, made, is_late: true)
          wait(1m)
          tab.set_network(:ok)
        }
        :restart => {
          kill()
          wait(1m)
          start([])
        }
        :hide => {
          tab.hide()
          wait(1m)
          tab.show()
        }
        :hour => wait(1h)
        :reload => tab.reload()
        :leave_and_return => {
          tab.click("Household")
          tab.back()
        }
      }

      if event is :reload | :leave_and_return {
        for edit it in waiting { it.is_late = false }
      }

      wait(30s)
    }

    at = if is_last_pressed { 0 } else { which % waiting.size }
    Waiting { id, made, is_late } = waiting[at]
    tab.click(css("article:nth-of-type({at + 1}) .row > .primary"))
    if is_late {
      expect accepted_ids(ann).is_empty()
      question = tab.texts(css("dialog"))[0]
      expect question.contains("{made.from.name}'s house")
      for side in [made.terms().gives, made.terms().gets] {
        expect question.contains(side?.phrase() else "nothing")
      }

      wait(1s)
      tab.click("Yes, accept")
    }

    expect accepted_ids(ann) == [id]
  })
}

// What it takes to accept an offer on a screen that has changed since it was opened.
import test_tabs { BrowserTab, css }
import server/scenarios { TestClient, becomes_true, kill, start, wait }
import ../../share/helpers { lot }
import ../../share/terms { Terms }
import ../answers
import ../helpers/freezers { counts_of }
import ../helpers/homes { change_details, household }
import ../helpers/trades { offer_to }
import ../main { play }
import ../offers

with scenarios, test_tabs

fn moose_for_salmon(bo: TestClient, moose: Int, salmon: Int) -> Text {
  offer_to(bo, "Ann", Terms { gives: lot(moose, :moose), gets: lot(salmon, :salmon) })
}

// Ann has Offers open, and Bo replaces the offer that she's reading. Returns his new offer's id
// too.
fn replaced_offer() -> (TestClient, TestClient, BrowserTab, Text) {
  ann = household("Ann", foods: [(:salmon, 50), (:moose, 3)])
  bo = household("Bo", foods: [(:salmon, 0), (:moose, 32)])
  first = moose_for_salmon(bo, 12, 12)
  tab = ann.open_tab("/offers")
  bo.send(Server.answers.withdraw(first))
  (ann, bo, tab, moose_for_salmon(bo, 1, 30))
}

const yes = "Yes, accept"

fn question(tab: BrowserTab) -> Text? { tab.texts(css("dialog h2")).first() }

test "Accept asks before it takes an offer that has replaced the one that was read" {
  set_time_limit(2m)
  play(() => {
    (ann, bo, tab, id) = replaced_offer()
    wait(each(1s, 1h))
    if each(false, true) { tab.double_click("Accept") } else { tab.click("Accept") }
    wait(5s)
    asked = "Give Bo's house 30 packages of salmon, and get 1 package of moose?"
    expect counts_of([ann, bo], [:salmon, :moose]) == [50, 3, 0, 32] and question(tab) == asked

    tab.click("Cancel")
    wait(1s)
    expect counts_of([ann, bo], [:salmon, :moose]) == [50, 3, 0, 32] and question(tab) is none
    tab.click("Accept")
    expect question(tab) == asked
    tab.click(yes)
    expect counts_of([ann, bo], [:salmon, :moose]) == [20, 4, 30, 31]
      and tab.address() == "/offers/{id}"
  })
}

test "pressing Enter twice on Accept doesn't answer its question" {
  set_time_limit(2m)
  play(() => {
    (ann, bo, tab, _) = replaced_offer()
    wait(1s)
    tab.press_in("Accept", "enter")
    wait(each(0s, 1s))
    tab.press("enter")
    wait(5s)
    expect counts_of([ann, bo], [:salmon, :moose]) == [50, 3, 0, 32]
  })
}

test "no answer moves any food once the offer in the question is replaced too" {
  set_time_limit(2m)
  is_heard = each(true, false)
  play(() => {
    (ann, bo, tab, id) = replaced_offer()
    wait(1s)
    tab.click("Accept")
    if not is_heard { tab.set_network(:offline) }
    bo.send(Server.answers.withdraw(id))
    _ = moose_for_salmon(bo, 1, 29)
    wait(1s)
    if is_heard {
      expect question(tab) is none and tab.screen().contains("changed before you could answer")
    } else {
      tab.click(yes)
      tab.set_network(:ok)
      expect becomes_true(10s, () => tab.is_visible("This offer has already been withdrawn."))
    }

    expect counts_of([ann, bo], [:salmon, :moose]) == [50, 3, 0, 32]

    tab.reload()
    tab.click("Accept")
    expect counts_of([ann, bo], [:salmon, :moose]) == [21, 4, 29, 31]
  })
}

test "saying yes accepts the offer in the question alone, though another has come since" {
  set_time_limit(2m)
  play(() => {
    (ann, bo, tab, _) = replaced_offer()
    wait(1s)
    tab.click("Accept")
    _ = offer_to(bo, "Ann", Terms { gets: lot(30, :salmon) })
    wait(1s)
    tab.click(yes)
    expect counts_of([ann, bo], [:salmon, :moose]) == [20, 4, 30, 31]
  })
}

test "the question fits a phone, however long the neighbor's name is" {
  set_time_limit(2m)
  play(() => {
    (_, bo, tab, _) = replaced_offer()
    change_details(bo, name: "W".repeat(60))
    tab.resize(390, 800)
    wait(1s)
    tab.click("Accept")
    expect not tab.overflows_horizontally(css("dialog"))
  })
}

test "an offer's own page takes one press, even if it arrived while Offers was open" {
  set_time_limit(2m)
  play(() => {
    (ann, bo, tab, id) = replaced_offer()
    wait(1s)
    tab.visit("/offers/{id}")
    tab.click("Accept")
    expect counts_of([ann, bo], [:salmon, :moose]) == [20, 4, 30, 31]
  })
}

type Neighbor = bo | cy
type Shape = swap | gift | request
type Few = Int where 1 <= it <= 9

data Made { from: Neighbor, shape: Shape, salmon: Few, moose: Few }

// From Ann's side.
fn Made.terms(self) -> Terms {
  Terms {
    gives: if @shape == :gift { none } else { lot(@salmon, :salmon) },
    gets: if @shape == :request { none } else { lot(@moose, :moose) },
  }
}

type Event = offer(Made) | outage(Made) | restart | hide | hour | reload | leave_and_return
type Events = List<Event> where it.size <= 5

data Waiting { id: Text, made: Made, is_late: Bool }

// Makes the offer, in place of any like it. The newest is listed first, as it is on the screen.
fn put_offer(edit waiting: List<Waiting>, neighbors: [TestClient], made: Made, is_late: Bool) {
  proposer = neighbors[Int(made.from)]
  if waiting.find_where(it => it.made.from == made.from and it.made.shape == made.shape)
      is some(i) {
    proposer.send(Server.answers.withdraw(waiting.remove(i).id))
  }

  waiting.insert(0, Waiting {
    id: offer_to(proposer, "Ann", made.terms().flipped()),
    made,
    is_late,
  })
}

fn accepted_ids(client: TestClient) -> List<Text> {
  client.send(Server.offers.list()).filter(it => it.stage == :accepted).map(it => it.id)
}

test "one press accepts just the offers that were there when Offers was opened" (
  first: Made,
  events: Events,
  last: Made,
  which: Few,
  is_last_pressed: Bool,
) {
  set_time_limit(5m)
  play(() => {
    ann = household("Ann", foods: [(:salmon, 50), (:moose, 3)])
    neighbors = Neighbor.all.map(it => household(it.name, foods: [(:moose, 32)]))
    var waiting = List<Waiting>()
    put_offer(edit waiting, neighbors, first, is_late: false)
    tab = ann.open_tab("/offers")
    for event in events + [:offer(last)] {
      match event {
        :offer(made) => put_offer(edit waiting, neighbors, made, is_late: true)
        :outage(made) => {
          tab.set_network(:offline)
          put_offer(edit waiting, neighbors, made, is_late: true)
          wait(1m)
          tab.set_network(:ok)
        }
        :restart => {
          kill()
          wait(1m)
          start([])
        }
        :hide => {
          tab.hide()
          wait(1m)
          tab.show()
        }
        :hour => wait(1h)
        :reload => tab.reload()
        :leave_and_return => {
          tab.click("Household")
          tab.back()
        }
      }

      if event is :reload | :leave_and_return {
        for edit it in waiting { it.is_late = false }
      }

      wait(30s)
    }

    at = if is_last_pressed { 0 } else { which % waiting.size }
    Waiting { id, made, is_late } = waiting[at]
    tab.click(css("article:nth-of-type({at + 1}) .row > .primary"))
    if is_late {
      expect accepted_ids(ann).is_empty()
      asked = question(tab) else ""
      expect asked.contains("{made.from.name}'s house")
      for side in [made.terms().gives, made.terms().gets] {
        expect asked.contains(side?.phrase() else "nothing")
      }

      wait(1s)
      tab.click(yes)
    }

    expect accepted_ids(ann) == [id]
  })
}

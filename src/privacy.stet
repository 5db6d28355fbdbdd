// Proves that what a household is told about the others' freezers depends only on their spares and
// shortages, and that it's told nothing of what they have handed over. Each function makes the same
// call in two states that look alike, and compares the replies or the refusals. Nothing calls this
// code.
import calls { Seen }
import time { Date }
import server/backend { Now, Tx, User }
import ../share/planning { Choices, Trade }
import ../share/terms { Terms }
import ./access { Home }
import ./alaska
import ./answers
import ./handovers
import ./neighbors
import ./offer { Offer }
import ./offers { Note }
import ./plans
import ./state { State }
import ./stocks

pub spec fn look_alike(one: State, other: State, user: User, now: Moment) -> Bool {
  look_alike_to(one, other, one.household_of(user.id), alaska.date(now))
}

// The states differ only in other households' lists to hand over, and in their freezers, each of
// which has the same listing.
spec fn look_alike_to(one: State, other: State, own_id: Str, today: Date) -> Bool {
  identical(other, State { ..one, freezers: other.freezers, handovers: other.handovers })
    and identical(
      one.handovers.all().under(own_id).keys(),
      other.handovers.all().under(own_id).keys(),
    )
    and (every id: Text {
      one.handovers.has((own_id, id)) == other.handovers.has((own_id, id))
    })
    and identical(one.open_freezer(own_id), other.open_freezer(own_id))
    and every id: Text {
      identical(one.open_freezer(id).listing(today), other.open_freezer(id).listing(today))
    }
}

type Outcome<T, E> = replied(T) | refused(E)

fn outcome<T, E>(call: fn() -> T fails E) -> Outcome<T, E> {
  :replied(call() catch refusal { return :refused(refusal) })
}

pub fn same_outlook(one: State, other: State, user: User, now: Now) -> ProofOnly<Bool>
    fails nothing {
  proved require look_alike(one, other, user, now)
  claim result

  first = outcome(() => stocks.outlook(user, one, now))
  second = outcome(() => stocks.outlook(user, other, now))
  proof_only(identical(first, second))
}

pub fn same_neighbor(one: State, other: State, user: User, now: Now, id: Text) -> ProofOnly<Bool>
    fails nothing {
  proved require look_alike(one, other, user, now)
  claim result

  first = outcome(() => neighbors.one(user, one, now, id))
  second = outcome(() => neighbors.one(user, other, now, id))
  proof_only(identical(first, second))
}

pub fn same_neighbors(one: State, other: State, user: User, now: Now) -> ProofOnly<Bool>
    fails nothing {
  proved require look_alike(one, other, user, now)
  claim result

  compare_lists(one, other, user, now)
  first = outcome(() => neighbors.list(user, one, now))
  second = outcome(() => neighbors.list(user, other, now))
  proof_only(identical(first, second))
}

pub fn same_matches(one: State, other: State, user: User, now: Now) -> ProofOnly<Bool>
    fails nothing {
  proved require look_alike(one, other, user, now)
  claim result

  compare_lists(one, other, user, now)
  first = outcome(() => neighbors.matches(user, one, now))
  second = outcome(() => neighbors.matches(user, other, now))
  proof_only(identical(first, second))
}

pub fn same_offer(one: State, other: State, user: User, now: Now, id: Text) -> ProofOnly<Bool>
    fails nothing {
  proved require look_alike(one, other, user, now)
  claim result

  if outcome(() => access.home(one, user)) is :replied(home) and one.offers.get(id) is some(saved) {
    compare_views(one, other, home, id, saved, now)
  }

  first = outcome(() => offers.one(user, one, now, id))
  second = outcome(() => offers.one(user, other, now, id))
  proof_only(identical(first, second))
}

pub fn same_offers(one: State, other: State, user: User, now: Now) -> ProofOnly<Bool>
    fails nothing {
  proved require look_alike(one, other, user, now)
  claim result

  compare_lists(one, other, user, now)
  first = outcome(() => offers.list(user, one, now))
  second = outcome(() => offers.list(user, other, now))
  proof_only(identical(first, second))
}

pub fn same_handovers(one: State, other: State, user: User, now: Now) -> ProofOnly<Bool>
    fails nothing {
  proved require look_alike(one, other, user, now)
  claim result

  if outcome(() => access.home(one, user)) is :replied(home) {
    compare_handovers(one, other, home, now)
  }

  first = outcome(() => handovers.list(user, one, now))
  second = outcome(() => handovers.list(user, other, now))
  proof_only(identical(first, second))
}

pub fn same_totals(one: State, other: State, user: User, now: Now) -> ProofOnly<Bool>
    fails nothing {
  proved require look_alike(one, other, user, now)
  claim result

  if outcome(() => access.home(one, user)) is :replied(home) {
    compare_handovers(one, other, home, now)
  }

  first = outcome(() => handovers.totals(user, one, now))
  second = outcome(() => handovers.totals(user, other, now))
  proof_only(identical(first, second))
}

pub fn same_marking(
  edit one: State,
  edit other: State,
  user: User,
  now: Now,
  id: Text,
  is_handed_over: Bool,
) -> ProofOnly<Bool> fails nothing {
  proved require look_alike(one, other, user, now)
  claim result

  first = outcome(() => handovers.mark(user, edit one, id, is_handed_over))
  second = outcome(() => handovers.mark(user, edit other, id, is_handed_over))
  proof_only(identical(first, second))
}

// The page works out the whole of a plan from this.
pub fn same_basis(one: State, other: State, user: User, now: Now) -> ProofOnly<Bool> fails nothing {
  proved require look_alike(one, other, user, now)
  claim result

  compare_lists(one, other, user, now)
  first = outcome(() => plans.basis(user, one, now))
  second = outcome(() => plans.basis(user, other, now))
  proof_only(identical(first, second))
}

// After this check, sending a plan only proposes each of its trades, which is covered below.
pub fn same_plan_check(
  one: State,
  other: State,
  user: User,
  now: Now,
  choices: Choices,
  shown: Seen<List<Trade>>,
) -> ProofOnly<Bool> fails nothing {
  proved require look_alike(one, other, user, now)
  claim result

  _ = same_basis(one, other, user, now)
  first = outcome(() => plans.check_is_current(user, one, now, choices, shown))
  second = outcome(() => plans.check_is_current(user, other, now, choices, shown))
  proof_only(identical(first, second))
}

// This leaves out the new offer's id, which is random.
pub fn same_proposal(
  edit one: State,
  edit other: State,
  edit one_tx: Tx,
  edit other_tx: Tx,
  user: User,
  id: Text,
  deal: Terms,
  note: Note,
) -> ProofOnly<Bool> fails nothing {
  proved require look_alike(one, other, user, one_tx.now) and identical(one_tx, other_tx)
  claim result

  if outcome(() => access.home(one, user)) is :replied(home) {
    compare_offers(one, other, home, one_tx.now)
    first_check = outcome(() => offers.check_proposal(one, home, id, deal, one_tx.now))
    second_check = outcome(() => offers.check_proposal(other, home, id, deal, one_tx.now))
    prove identical(first_check, second_check)
  }

  first = outcome(() => {
    _ = offers.propose(user, edit one, edit one_tx, id, deal, note)
  })

  second = outcome(() => {
    _ = offers.propose(user, edit other, edit other_tx, id, deal, note)
  })

  proof_only(identical(first, second))
}

pub fn same_acceptance(
  edit one: State,
  edit other: State,
  edit one_tx: Tx,
  edit other_tx: Tx,
  user: User,
  id: Text,
) -> ProofOnly<Bool> fails nothing {
  proved require look_alike(one, other, user, one_tx.now) and identical(one_tx, other_tx)
  claim result

  if outcome(() => access.home(one, user)) is :replied(home) and one.offers.get(id) is some(saved) {
    compare_views(one, other, home, id, saved, one_tx.now)
  }

  first = outcome(() => answers.accept(user, edit one, edit one_tx, id))
  second = outcome(() => answers.accept(user, edit other, edit other_tx, id))
  proof_only(identical(first, second))
}

// ## Steps of those proofs

fn compare_lists(one: State, other: State, user: User, now: Moment) {
  proved require look_alike(one, other, user, now)
  claim if access.home(one, user) returns mine {
    identical(
      access.neighbors(one, mine, alaska.date(now)),
      access.neighbors(other, mine, alaska.date(now)),
    )
  }

  claim if access.home(one, user) returns mine {
    identical(offers.views(one, mine, now), offers.views(other, mine, now))
  }

  home = access.home(one, user) catch _ { return }
  compare_neighbors(one, other, home, alaska.date(now))
  compare_offers(one, other, home, now)
}

fn compare_neighbors(one: State, other: State, mine: Home, today: Date) {
  proved require look_alike_to(one, other, mine.id, today)
  claim identical(access.neighbors(one, mine, today), access.neighbors(other, mine, today))

  (first, second) = (access.neighbors(one, mine, today), access.neighbors(other, mine, today))
  proof map_same(
    access.nearby_ids(one, mine),
    id => access.find_neighbor(one, mine, id, today),
    id => access.find_neighbor(other, mine, id, today),
  )
  prove identical(first, second)
}

fn compare_views(one: State, other: State, mine: Home, id: Str, saved: Offer, now: Moment) {
  proved require look_alike_to(one, other, mine.id, alaska.date(now))
  claim identical(
    offers.view_of(one, mine, id, saved, now),
    offers.view_of(other, mine, id, saved, now),
  )

  first = offers.view_of(one, mine, id, saved, now)
  second = offers.view_of(other, mine, id, saved, now)
  prove first.partner_id == second.partner_id
  prove first.obstacle == second.obstacle
  prove identical(first, second)
}

fn compare_offers(one: State, other: State, mine: Home, now: Moment) {
  proved require look_alike_to(one, other, mine.id, alaska.date(now))
  claim identical(offers.views(one, mine, now), offers.views(other, mine, now))

  (first, second) = (offers.views(one, mine, now), offers.views(other, mine, now))
  prove identical(access.recent_offers(one, mine, now), access.recent_offers(other, mine, now))
  prove first.size == second.size
  for done, (id, saved) in access.recent_offers(one, mine, now).map((id, saved) => (id, saved)) {
    invariant every i in 0..done { identical(first[i], second[i]) }

    compare_views(one, other, mine, id, saved, now)
  }

  prove identical(first, second)
}

fn compare_handovers(one: State, other: State, mine: Home, now: Moment) {
  proved require look_alike_to(one, other, mine.id, alaska.date(now))
  claim identical(handovers.views(one, mine, now), handovers.views(other, mine, now))

  (first, second) = (handovers.views(one, mine, now), handovers.views(other, mine, now))
  prove identical(access.ids_to_hand_over(one, mine), access.ids_to_hand_over(other, mine))
  for done, id in access.ids_to_hand_over(one, mine) {
    invariant every i in 0..done { identical(first[i], second[i]) }

    if one.offers.get(id) is some(saved) { compare_views(one, other, mine, id, saved, now) }
  }

  prove identical(first, second)
}

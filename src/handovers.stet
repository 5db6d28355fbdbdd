// The accepted trades whose food a household still has to hand over. Each keeps its own list.
import calls
import server/backend { Now, User }
import ../share/foods { Food }
import ../share/terms { packages_of }
import ./access { Home }
import ./offers { OfferView }
import ./state { Handover, State }

// Oldest first. This has no limit, so it's kept out of `offers.list`, which every screen asks for.
export query list(user: User, db: State, now: Now) -> List<OfferView> {
  claim if succeeds {
    every id: Text {
      db.handovers.has((db.household_of(user.id), id)) == any shown in result { shown.id == id }
    }
  }

  claim if succeeds {
    every shown in result { shown.leaks_no_contact(db, user, now) }
  }

  views(db, access.home(db, user), now)
}

pub fn views(db: State, home: Home, now: Moment) -> List<OfferView> {
  spec ids = access.ids_to_hand_over(db, home)
  claim result.size == ids.size
  claim every i in 0..ids.size {
    access.own_offer(db, home, ids[i]) returns saved
      and identical(result[i], offers.view_of(db, home, ids[i], saved, now))
  }

  access.ids_to_hand_over(db, home).map(id => {
    saved = access.own_offer(db, home, id) catch _ {
      panic("a household lists only its own trades")
    }

    offers.view_of(db, home, id, saved, now)
  })
}

// This doesn't toggle, so a housemate who presses the same button doesn't undo it.
export mutation mark(user: User, edit db: State, id: Text, is_handed_over: Bool) {
  spec key = ((old db).household_of(user.id), id)
  claim succeeds == is_own_trade(old db, user, id)
  claim if succeeds { db.handovers.has(key) != is_handed_over } else { identical(db, old db) }

  // Nothing else changes, so no freezer, no offer and no other household's list does.
  claim identical(db, State { ..old db, handovers: db.handovers })
  claim db.handovers.differs_only_at(old db.handovers, key)

  home = access.home(db, user)
  if access.own_offer(db, home, id).status != :accepted {
    fail calls.invalid("This offer hasn't been accepted, so there's nothing to hand over.")
  }

  if is_handed_over {
    db.handovers.remove((home.id, id))
  } else {
    db.handovers.put((home.id, id), Handover {})
  }
}

spec fn is_own_trade(db: State, user: User, id: Str) -> Bool {
  own = db.residents.row(user.id)?.household_id else return false
  saved = db.offers.row(id) else return false
  db.households.has(own)
    and saved.status == :accepted
    and (saved.proposer_id == own or saved.recipient_id == own)
}

// ## What a count has to allow for

// How much of one food is in the trades on a household's list. Its count already allows for them.
pub data Outstanding { key food: Food, to_give: Int, to_get: Int }

// A food that's in none of those trades is left out.
export query totals(user: User, db: State, now: Now) -> List<Outstanding> {
  listed = views(db, access.home(db, user), now)
  Food.all.filter_map(food => outstanding(listed, food))
}

fn outstanding(listed: [OfferView], food: Food) -> Outstanding? {
  to_give = listed.sum(it => packages_of(it.terms.gives, food))
  to_get = listed.sum(it => packages_of(it.terms.gets, food))
  if to_give == 0 and to_get == 0 { none } else { Outstanding { food, to_give, to_get } }
}

// `allowed_for` is what the form said was still to hand over, if its box was checked. The page may
// not have heard that the list has changed since.
pub fn check_allowed_for(
  db: State,
  home: Home,
  food: Food,
  allowed_for: Outstanding?,
  now: Moment,
) {
  claim succeeds == is_confirmed(db, home.id, food, allowed_for)

  current = outstanding_now(db, home, food, now) else return
  if allowed_for != current {
    fail calls.invalid(
      "What you still have to hand over or get has changed. Check your count.",
      field: "packages",
    )
  }
}

fn outstanding_now(db: State, home: Home, food: Food, now: Moment) -> Outstanding? {
  claim (result?.to_give else 0) == total_moving(db, home.id, food, is_leaving: true)
  claim (result?.to_get else 0) == total_moving(db, home.id, food, is_leaving: false)

  listed = views(db, home, now)

  // The code adds up what the page is shown, and the claims add up the saved rows. These steps show
  // that the two agree trade by trade, from which the prover sees that the totals do.
  spec ids = access.ids_to_hand_over(db, home)
  prove listed.map(it => packages_of(it.terms.gives, food))
    == ids.map(id => packages_moving(db, id, home.id, food, is_leaving: true))
  prove listed.map(it => packages_of(it.terms.gets, food))
    == ids.map(id => packages_moving(db, id, home.id, food, is_leaving: false))

  outstanding(listed, food)
}

// `allowed_for` has both of a food's totals, unless there's nothing to allow for. This goes by the
// saved rows, and not by what the page is shown.
pub spec fn is_confirmed(db: State, own: Str, food: Food, allowed_for: Outstanding?) -> Bool {
  to_give = total_moving(db, own, food, is_leaving: true)
  to_get = total_moving(db, own, food, is_leaving: false)
  if to_give == 0 and to_get == 0 { return true }
  sent = allowed_for else return false
  sent.food == food and sent.to_give == to_give and sent.to_get == to_get
}

spec fn total_moving(db: State, own: Str, food: Food, is_leaving: Bool) -> Int {
  ids = db.handovers.all().under(own).keys().map(key => key.1)
  ids.sum(id => packages_moving(db, id, own, food, is_leaving))
}

// How much of a food leaves a household in one trade, or else comes to it.
spec fn packages_moving(db: State, id: Str, own: Str, food: Food, is_leaving: Bool) -> Int {
  saved = db.offers.row(id) else return 0
  lot = if (saved.proposer_id == own) == is_leaving { saved.terms.gives } else { saved.terms.gets }
  if lot is some(it) and it.food == food { it.packages } else { 0 }
}

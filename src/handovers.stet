// The accepted trades whose food a household still has to hand over. Each keeps its own list.
import calls
import server/backend { Now, User }
import ../share/foods { Food }
import ../share/terms { packages_of }
import ./access { Home }
import ./offers { OfferView }
import ./state { Handover, State }

// Oldest first. This has no limit, so it's kept out of `offers.list`, which every screen asks for.
export query list(user: User, db: State, now: Now) -> List<OfferView> {
  claim if succeeds {
    every id: Text {
      db.handovers.has((household_of(db, user), id)) == any shown in result { shown.id == id }
    }
  }

  claim if succeeds {
    every shown in result { shown.leaks_no_contact(db, user, now) }
  }

  views(db, access.home(db, user), now)
}

pub fn views(db: State, home: Home, now: Moment) -> List<OfferView> {
  spec ids = access.ids_to_hand_over(db, home)
  claim result.size == ids.size
  claim every i in 0..ids.size {
    access.own_offer(db, home, ids[i]) returns saved
      and identical(result[i], offers.view_of(db, home, ids[i], saved, now))
  }

  access.ids_to_hand_over(db, home).map(id => {
    saved = access.own_offer(db, home, id) catch _ {
      panic("a household lists only its own trades")
    }

    offers.view_of(db, home, id, saved, now)
  })
}

// How much of one food is in the trades on a household's list. Its count already allows for them.
pub data Outstanding { key food: Food, to_give: Int, to_get: Int }

// A food that's in none of those trades is left out.
export query totals(user: User, db: State, now: Now) -> List<Outstanding> {
  listed = views(db, access.home(db, user), now)
  Food.all.filter_map(food => outstanding(listed, food))
}

pub fn outstanding(listed: [OfferView], food: Food) -> Outstanding? {
  to_give = listed.sum(it => packages_of(it.terms.gives, food))
  to_get = listed.sum(it => packages_of(it.terms.gets, food))
  if to_give == 0 and to_get == 0 { none } else { Outstanding { food, to_give, to_get } }
}

// This doesn't toggle, so a housemate who presses the same button doesn't undo it.
export mutation mark(user: User, edit db: State, id: Text, is_handed_over: Bool) {
  spec key = (household_of(old db, user), id)
  claim succeeds == is_own_trade(old db, user, id)
  claim if succeeds { db.handovers.has(key) != is_handed_over } else { identical(db, old db) }

  // Nothing else changes, so no freezer, no offer and no other household's list does.
  claim identical(db, State { ..old db, handovers: db.handovers })
  claim db.handovers.differs_only_at(old db.handovers, key)

  home = access.home(db, user)
  if access.own_offer(db, home, id).status != :accepted {
    fail calls.invalid("This offer hasn't been accepted, so there's nothing to hand over.")
  }

  if is_handed_over {
    db.handovers.remove((home.id, id))
  } else {
    db.handovers.put((home.id, id), Handover {})
  }
}

pub spec fn household_of(db: State, user: User) -> Text {
  db.residents.row(user.id)?.household_id else ""
}

spec fn is_own_trade(db: State, user: User, id: Str) -> Bool {
  own = db.residents.row(user.id)?.household_id else return false
  saved = db.offers.row(id) else return false
  db.households.has(own)
    and saved.status == :accepted
    and (saved.proposer_id == own or saved.recipient_id == own)
}

// The accepted trades whose food a household still has to hand over. Each keeps its own list.
import calls
import server/backend { Now, User }
import ./access
import ./offers { OfferView }
import ./state { Handover, State }

// Oldest first. This has no limit, so it's kept out of `offers.list`, which every screen asks for.
export query list(user: User, db: State, now: Now) -> List<OfferView> {
  home = access.home(db, user)
  access.ids_to_hand_over(db, home).map(id => {
    offers.view_of(db, home, id, db.offers.get(id) else panic("an offer is never removed"), now)
  })
}

// This doesn't toggle, so a housemate who presses the same button doesn't undo it.
export mutation mark(user: User, edit db: State, id: Text, is_handed_over: Bool) {
  home = access.home(db, user)
  if access.own_offer(db, home, id).status != :accepted {
    fail calls.invalid("This offer hasn't been accepted, so there's nothing to hand over.")
  }

  if is_handed_over {
    db.handovers.remove((home.id, id))
  } else {
    db.handovers.put((home.id, id), Handover {})
  }
}

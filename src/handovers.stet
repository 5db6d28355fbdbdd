// The accepted trades whose food a household still has to hand over. Each keeps its own list.
import server/backend { Now, User }
import ./access
import ./offers { OfferView }
import ./state { State }

// Oldest first. This has no limit, so it's kept out of `offers.list`, which every screen asks for.
export query list(user: User, db: State, now: Now) -> List<OfferView> {
  home = access.home(db, user)
  access.ids_to_hand_over(db, home).map(id => {
    offers.view_of(db, home, id, db.offers.get(id) else panic("an offer is never removed"), now)
  })
}

// What the other households in a community can spare and are short of, and the trades that suit.
import server/backend { Now, User }
import ../share/terms { Terms }
import ./access
import ./alaska
import ./matching
import ./offers
import ./state { State }

pub type Neighbor = access.Neighbor

export query list(user: User, db: State, now: Now) -> List<Neighbor> {
  access.neighbors(db, access.home(db, user), alaska.date(now))
}

export query one(user: User, db: State, now: Now, id: Text) -> Neighbor {
  access.neighbor(db, access.home(db, user), id, alaska.date(now))
}

pub data Match { neighbor_id: Text, neighbor_name: Text, terms: Terms }

// Suggests trades with every neighbor, largest first, apart from those that are already on offer.
export query matches(user: User, db: State, now: Now) -> List<Match> {
  (home, today) = (access.home(db, user), alaska.date(now))
  (mine, offered) = (access.own_freezer(db, home).listing(today), offers.views(db, home, now))
  var found = List<Match>()
  for neighbor in access.neighbors(db, home, today) {
    for deal in matching.suggest(mine, neighbor.listing) {
      if offered.any(it => it.duplicates(neighbor.id, deal)) { continue }
      found.push(Match { neighbor_id: neighbor.id, neighbor_name: neighbor.name, terms: deal })
    }
  }

  found.sorted_by(it => -it.terms.packages_moved())
}

// What the other households in a community can spare and are short of, and the trades that suit.
import server/backend { Now, User }
import ../share/terms { Listing, Terms }
import ./access
import ./alaska
import ./matching
import ./offers { OfferView }
import ./state { State }

pub type Neighbor = access.Neighbor

export query list(user: User, db: State, now: Now) -> List<Neighbor> {
  access.neighbors(db, access.home(db, user), alaska.date(now))
}

export query one(user: User, db: State, now: Now, id: Text) -> Neighbor {
  access.neighbor(db, access.home(db, user), id, alaska.date(now))
}

pub data Match { neighbor_id: Text, neighbor_name: Text, terms: Terms }

// Suggests trades with every neighbor, largest first, apart from those that are already on offer.
export query matches(user: User, db: State, now: Now) -> List<Match> {
  (home, today) = (access.home(db, user), alaska.date(now))
  mine = access.own_freezer(db, home).listing(today)
  matches_among(access.neighbors(db, home, today), mine, offers.views(db, home, now))
}

fn matches_among(nearby: [Neighbor], mine: Listing, offered: [OfferView]) -> List<Match> {
  proved require mine.has_each_food_once()
  proved require every neighbor in nearby { neighbor.listing.has_each_food_once() }

  var found = List<Match>()
  for neighbor in nearby {
    for deal in matching.suggest(mine, neighbor.listing) {
      if offered.any(it => it.duplicates(neighbor.id, deal)) { continue }
      found.push(Match { neighbor_id: neighbor.id, neighbor_name: neighbor.name, terms: deal })
    }
  }

  found.sorted_by(it => -it.terms.packages_moved())
}

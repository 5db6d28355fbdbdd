// What the other households in a community can spare, and are short of.
import server/backend { Now, User }
import ./access
import ./alaska
import ./state { State }

pub type Neighbor = access.Neighbor

export query list(user: User, db: State, now: Now) -> List<Neighbor> {
  access.neighbors(db, access.home(db, user), alaska.date(now))
}

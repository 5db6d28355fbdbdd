// Starting a household, and what it says about itself.
import calls { Edit }
import server/backend { Tx, User }
import ../share/profile { Profile }
import ./access
import ./state { Household, Resident, State }

export query mine(user: User, db: State) -> Profile { access.home(db, user).profile }

export mutation start(user: User, edit db: State, edit tx: Tx, profile: Profile) {
  access.check_has_no_home(db, user)
  id = tx.new_id()
  db.households.insert(id, Household { profile })
  db.residents.put(user.id, Resident { household_id: id })
}

export mutation update(user: User, edit db: State, change: Edit<Profile>) -> Profile {
  home = access.home(db, user)
  profile = change.over(home.profile)
  db.households.put(home.id, Household { profile })
  profile
}

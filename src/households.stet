// Starting a household, and what it says about itself.
import calls { Edit }
import server/backend { Tx, User }
import ../share/profile { Profile }
import ./access
import ./rules { max_starts_a_day }
import ./state { Household, Resident, State }

export query mine(user: User, db: State) -> Profile { access.home(db, user).profile }

export mutation start(user: User, edit db: State, edit tx: Tx, profile: Profile) {
  access.check_has_no_home(db, user)
  earlier = db.recent_starts(tx.user_id, tx.now)
  if earlier.size >= max_starts_a_day {
    fail calls.invalid("You've started {max_starts_a_day} households in a day. Try again tomorrow.")
  }

  id = tx.new_id()
  db.household_starts.put(tx.user_id, earlier + [tx.now])
  db.households.insert(id, Household { profile })
  db.residents.put(user.id, Resident { household_id: id })
}

export mutation update(user: User, edit db: State, change: Edit<Profile>) -> Profile {
  home = access.home(db, user)
  profile = change.over(home.profile)
  db.households.put(home.id, Household { profile })
  profile
}

// Starting a household, and what it says about itself.
import calls { CallError, Edit }
import server/backend { Tx, User }
import ../share/profile { Profile, has_letter_or_digit }
import ./access
import ./rules { max_starts_a_day }
import ./state { Household, Resident, State }

export query mine(user: User, db: State) -> Profile { access.home(db, user).profile }

export mutation start(user: User, edit db: State, edit tx: Tx, profile: Profile) {
  access.check_has_no_home(db, user)
  earlier = db.recent_starts(tx.user_id, tx.now)
  if earlier.size >= max_starts_a_day {
    fail calls.invalid("You've started {max_starts_a_day} households in a day. Try again tomorrow.")
  }

  check_has_letters(profile, was: none)
  id = tx.new_id()
  db.household_starts.put(tx.user_id, earlier + [tx.now])
  db.households.insert(id, Household { profile })
  db.residents.put(user.id, Resident { household_id: id })

  // This comes last so that it asks just what `rules.takes_only_free_names` does, of the same rows.
  // That rule isn't proved if it comes first. A refusal undoes the edits above, so it isn't a
  // start.
  check_name_is_free(db, profile, id)
}

export mutation update(user: User, edit db: State, change: Edit<Profile>) -> Profile {
  home = access.home(db, user)
  profile = change.over(home.profile)
  check_has_letters(profile, was: home.profile)

  // Households that already share a name keep it.
  if profile.place_and_name() != home.profile.place_and_name() {
    check_name_is_free(db, profile, home.id)
  }

  db.households.put(home.id, Household { profile })
  profile
}

// A name or a place that's already saved can be kept.
fn check_has_letters(profile: Profile, was: Profile?) {
  reason = "Include a letter or a digit."
  var problems = List<CallError>()
  if was?.name != profile.name and not has_letter_or_digit(profile.name) {
    problems.push(calls.invalid(reason, field: "name"))
  }

  if was?.community != profile.community and not has_letter_or_digit(profile.community) {
    problems.push(calls.invalid(reason, field: "community"))
  }

  if not problems.is_empty() { fail calls.invalid_fields(problems) }
}

fn check_name_is_free(db: State, profile: Profile, own_id: Str) {
  if db.is_name_taken(profile, own_id) {
    fail calls.invalid(
      "A household here already has that name. Add something that tells you apart.",
      field: "name",
    )
  }
}

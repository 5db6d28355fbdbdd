// The rules that every change has to follow. Each compares the State before a change with the State
// after it. state.stet enforces them, and has them proved.
import ./state { State }

pub fn only_own_profile(before: State, after: State, user_id: Str) -> Bool {
  after.households.all_changes(before.households, (id, was, _) => {
    was is none or before.lives_in(user_id, id)
  })
}

pub fn only_own_freezer(before: State, after: State, user_id: Str) -> Bool {
  after.freezers.all_changes(before.freezers, (id, _, _) => before.lives_in(user_id, id))
}

pub fn offers_start_open(before: State, after: State, user_id: Str) -> Bool {
  after.offers.all_changes(before.offers, (_, was, current) => match (was, current) {
    (none, some(made)) => made.status == :open and before.lives_in(user_id, made.proposer_id)
    else => true
  })
}

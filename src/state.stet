// What the server saves, and the rules that it follows. Rows are held in memory, and each change is
// synced to a log on disk before the reply is sent.
import server/members
import server/private_rows { Private }
import server/saved_state
import server/store
import ../share/profile { Profile, community_key }
import ./freezer { Freezer }
import ./roles { Role }

// A form shows the message that follows each `where`.
pub type UserName = Text
  where not it.is_blank() and it.char_count() <= 100, "Enter a name of up to 100 characters."

pub data Household { profile: Profile }

pub data HouseholdIndexes { community: store.Index<Text> }

pub HouseholdIndexes is store.Indexes<Text, Household> {
  fn add_keys(edit self, _id: Text, household: Household) {
    @community.add(community_key(household.profile.community))
  }
}

// A person's place in a household.
pub data Resident { household_id: Text }

pub data ResidentIndexes { household: store.Index<Text> }

pub ResidentIndexes is store.Indexes<Text, Resident> {
  fn add_keys(edit self, _id: Text, resident: Resident) { @household.add(resident.household_id) }
}

pub type State {
  // By user id. Show these to others, and not email addresses.
  pub names: store.Table<Text, UserName> = store.Table(),
  pub residents: store.Table<Text, Resident, store.InMemory, ResidentIndexes> = store.Table(),

  // By household id.
  pub households: store.Table<Text, Household, store.InMemory, HouseholdIndexes> = store.Table(),
  pub freezers: store.Table<Text, Private<Freezer>> = store.Table(),
}

pub State is store.Tables

pub const database = saved_state.Database<State>.new()

// Users sign in with an email address that they've shown is theirs. Their session is in a cookie.
pub const store_options: saved_state.Options = saved_state.Options {
  members: members.Options {
    token_transport: :cookie,
    names: :confirmed_emails,
    // So that an admin who leaves can be removed by another. Any admin can then demote or disable
    // the rest, so say that in your README.
    top_role: Role.admin.rank(),
  },
}

pub State is saved_state.Stored {
  keeps_members = true
  keeps_jobs = true
  staff_role = Role.staff.rank()  // The lowest rank for an export that takes `Staff`.

  // This runs after every change, whichever mutation, job or sign-up made it. If a rule is broken,
  // nothing is saved.
  fn rules(before: State, after: State, edit tx: saved_state.Tx) {
    State { names, residents: _, households, freezers } = after

    only_own_name = names.all_changes(before.names, (member_id, _, _) => member_id == tx.user_id)
    tx.guard_rule(
      "only staff can set someone else's name",
      only_own_name or tx.role >= Role.staff.rank(),
    )

    only_own_profile = households.all_changes(before.households, (id, old_row, _) => {
      old_row is none or before.lives_in(tx.user_id, id)
    })

    kept_only_own_profile =
      tx.keeps_rule("only its own people change a household", only_own_profile)
    proved require kept_only_own_profile

    only_own_freezer =
      freezers.all_changes(before.freezers, (id, _, _) => before.lives_in(tx.user_id, id))
    kept_only_own_freezer = tx.keeps_rule("only its own people change a freezer", only_own_freezer)
    proved require kept_only_own_freezer
  }
}

pub fn State.lives_in(self, user_id: Str, household_id: Str) -> Bool {
  @residents.get(user_id) is some(resident) and resident.household_id == household_id
}

// This opens anyone's freezer, so a claim in main.stet lists the few functions that may reach it.
pub fn State.open_freezer(self, household_id: Str) -> Freezer {
  stored = @freezers.get(household_id) else return Freezer {}
  stored.read(private_rows.read_as(stored.owner)) else never
}

pub fn State.put_freezer(edit self, household_id: Str, take contents: Freezer) {
  @freezers.put(household_id, Private(household_id, contents))
}

// The people who share a household: inviting one, joining and leaving.
import calls { Seen }
import email { Email }
import server/backend { Tx, User }
import ../share/profile { Profile }
import ./access
import ./account { name_of }
import ./state { Household, Invitation, Resident, State, address_key, database }

// If the last person leaves, the freezer is erased.
pub data Housemate { key id: Text, name: Text, is_you: Bool, is_last: Bool }

pub data Roster { people: List<Housemate>, invited: List<Text> }

// An invitation as its guest sees it. Anyone can take a name, so it has the inviter's address too.
pub data ReceivedInvitation { key household_id: Text, household_name: Text, inviter_email: Text }

const max_invitations = 10

export query roster(user: User, db: State) -> Roster {
  home = access.home(db, user)
  ids = access.housemate_ids(db, home)
  Roster {
    people: ids.map(id => housemate(db, user, id, among: ids)),
    invited: access.invited_addresses(db, home),
  }
}

fn housemate(db: State, user: User, id: Str, among: [Text]) -> Housemate {
  Housemate { id, name: name_of(db, id), is_you: id == user.id, is_last: among.size == 1 }
}

export query my_invitations(user: User) -> List<ReceivedInvitation> {
  db = database.state()
  access.invitations_for(db, database.members(), user)
    .map((household_id, invitation) => ReceivedInvitation {
      household_id,
      household_name: db.profile_of(household_id).name,
      inviter_email: invitation.inviter_email,
    })
}

// This works alike whether or not the address has an account, so it can't be used to look for one.
export mutation invite(user: User, edit db: State, edit tx: Tx, address: Email) {
  home = access.home(db, user)
  if access.invited_addresses(db, home).size >= max_invitations {
    fail calls.invalid("You have {max_invitations} invitations waiting. Cancel one first.")
  }

  inviter = tx.members.get(user.id) else panic("the caller has an account")
  invitation = Invitation { inviter_id: user.id, inviter_email: inviter.name }
  db.invitations.put((home.id, address_key("{address}")), invitation)
}

export mutation cancel_invitation(user: User, edit db: State, address: Text) {
  db.invitations.remove((access.home(db, user).id, address_key(address)))
}

export mutation join(user: User, edit db: State, edit tx: Tx, household_id: Text) {
  access.check_has_no_home(db, user)
  key = (household_id, state.address_of(tx.members, tx.user_id))
  if not access.is_invited(db, key) {
    fail calls.not_found("You have no invitation from that household.")
  }

  db.invitations.remove(key)
  db.residents.put(tx.user_id, Resident { household_id })
}

// Takes someone out of the caller's household, who may be the caller. The invitations to them and
// from them go too, so that they have no way back in.
export mutation remove(user: User, edit db: State, edit tx: Tx, seen: Seen<Housemate>) {
  (home, id) = (access.home(db, user), seen.value.id)
  access.check_is_housemate(db, home, id)
  seen.check_unchanged(
    housemate(db, user, id, among: access.housemate_ids(db, home)),
    message: "Someone has just joined or left, so nothing was changed. Check, and try again.",
  )

  db.residents.remove(id)
  db.invitations.remove((home.id, state.address_of(tx.members, id)))
  waiting = db.invitations.all().under(home.id).keys()
  for done, key in waiting {
    invariant every i in 0..done { db.invitations.row(waiting[i])?.inviter_id != id }
    invariant every other: (Text, Text) {
      if other.0 == home.id and db.invitations.row(other) is not none { waiting.has(other) }
    }

    if db.invitations.get(key)?.inviter_id == id { db.invitations.remove(key) }
  }

  if access.housemate_ids(db, home).is_empty() { close(edit db, home) }
}

// The name stays, for the offers in other households' histories.
fn close(edit db: State, home: access.Home) {
  db.freezers.remove(home.id)
  db.households.put(home.id, Household { profile: Profile { ..home.profile, contact: "" } })
}

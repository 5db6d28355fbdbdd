// Who may see and do what. Queries and mutations get their rows from these functions, and don't
// test the user themselves.
import calls
import time { Date }
import server/backend { User }
import server/members { Members }
import ../share/profile { Profile, spelling_key }
import ../share/terms { Listing }
import ./freezer { Freezer }
import ./offer { Offer, Status }
import ./state { Invitation, State }

// The household that a caller acts for. Only this module can make one, so an export can't skip the
// check, or ask as someone else.
pub check Home { pub readonly id: Text, pub readonly profile: Profile }

fn find_home(db: State, user: User) -> Home? {
  claim if result is some(found) { db.lives_in(user.id, found.id) }

  id = (try db.residents.get(user.id)).household_id
  Home { id, profile: (try db.households.get(id)).profile }
}

// The page answers this refusal's code with the form that sets up a household.
pub fn home(db: State, user: User) -> Home {
  find_home(db, user)
    else fail calls.forbidden("You don't belong to a household.").with_code("no_household")
}

pub fn check_has_no_home(db: State, user: User) {
  if db.residents.has(user.id) { fail calls.invalid("You already belong to a household.") }
}

pub fn own_freezer(db: State, mine: Home) -> Freezer { db.open_freezer(mine.id) }

// ## Housemates

pub fn housemate_ids(db: State, mine: Home) -> List<Text> { db.resident_ids(mine.id) }

pub fn check_is_housemate(db: State, mine: Home, user_id: Str) {
  if not db.lives_in(user_id, mine.id) { fail calls.not_found("They aren't in your household.") }
}

pub fn invited_addresses(db: State, mine: Home) -> List<Text> {
  db.invitations.all().under(mine.id).keys().map(key => key.1)
}

// An invitation counts only while whoever made it lives there, and isn't disabled. So nobody can
// reopen a closed household, whose name may now be another's.
pub fn is_invited(db: State, key: (Text, Text)) -> Bool {
  Invitation { inviter_id, .. } = db.invitations.get(key) else return false
  db.lives_in(inviter_id, key.0) and not db.disabled_at.has(inviter_id)
}

// The invitations to the user's own address, by household id.
pub fn invitations_for(db: State, accounts: Members, user: User) -> Map<Text, Invitation> {
  var found = Map<Text, Invitation>()
  for row in db.invitations.all_with_key(it => it.address, state.address_of(accounts, user.id)) {
    if is_invited(db, row.key()) { found[row.key().0] = row.value() }
  }

  found
}

// ## Neighbors

// All that one household may see of another.
pub data Neighbor { key id: Text, name: Text, listing: Listing }

pub fn find_neighbor(db: State, mine: Home, id: Str, today: Date) -> Neighbor? {
  claim (result is not none)
    == (id != mine.id
      and db.households.row(id) is some(found)
      and spelling_key(found.profile.community) == spelling_key(mine.profile.community)
      and db.is_active(id))
  claim if result is some(found) {
    found.id == id and identical(found.listing, db.open_freezer(id).listing(today))
  }

  theirs = (try db.households.get(id)).profile
  if not is_neighbor(db, mine, id, theirs) { return none }
  Neighbor { id, name: theirs.name, listing: db.open_freezer(id).listing(today) }
}

fn is_neighbor(db: State, mine: Home, id: Str, theirs: Profile) -> Bool {
  id != mine.id and theirs.is_near(mine.profile) and db.is_active(id)
}

pub fn neighbors(db: State, mine: Home, today: Date) -> List<Neighbor> {
  // The index finds every neighbor, and nobody else.
  claim every found in result {
    identical(find_neighbor(db, mine, found.id, today), some(found))
  }

  claim every id: Text {
    if find_neighbor(db, mine, id, today) is not none {
      any found in result { found.id == id }
    }
  }

  claim every found in result { found.listing.has_each_food_once() }

  claim identical(result, nearby_ids(db, mine).filter_map(id => find_neighbor(db, mine, id, today)))

  ids = nearby_ids(db, mine)
  prove every id: Text {
    if db.households.row(id) is some(theirs)
        and spelling_key(theirs.profile.community) == spelling_key(mine.profile.community) {
      ids.has(id)
    }
  }

  prove every id: Text {
    if find_neighbor(db, mine, id, today) is not none { ids.has(id) }
  }

  ids.filter_map(id => find_neighbor(db, mine, id, today))
}

pub fn nearby_ids(db: State, mine: Home) -> List<Text> {
  db.households.all_with_key(it => it.community, spelling_key(mine.profile.community)).keys()
}

pub fn neighbor(db: State, mine: Home, id: Str, today: Date) -> Neighbor {
  find_neighbor(db, mine, id, today)
    else fail calls.not_found("That household isn't one of your neighbors.")
}

// ## Offers

pub fn own_offer(db: State, mine: Home, id: Str) -> Offer {
  claim if succeeds {
    result.proposer_id == mine.id or result.recipient_id == mine.id
  }

  if db.offers.get(id) is some(saved)
      and (saved.proposer_id == mine.id or saved.recipient_id == mine.id) {
    return saved
  }

  fail calls.not_found("Your household has no such offer.")
}

// Returns the offer if this household is the one that may give it that answer.
pub fn offer_to_answer(db: State, mine: Home, id: Str, answer: Status) -> Offer {
  saved = own_offer(db, mine, id)
  if answer_refusal(answer, is_proposer: saved.proposer_id == mine.id) is some(reason) {
    fail calls.forbidden(reason)
  }

  saved
}

table answer_refusal(answer: Status, is_proposer: Bool) -> Str? {
  :withdrawn | true  => none
  :withdrawn | false => "Only the household that made an offer can withdraw it."
  _          | true  => "Your household made this offer, so the other one has to answer it."
  _          | false => none
}

const history_size = 50

// A household's offers by id, newest first. One is left out only if it's too old to be open.
pub fn recent_offers(db: State, mine: Home, now: Moment) -> Map<Text, Offer> {
  claim every id, saved in result {
    db.offers.row(id) == saved and (saved.proposer_id == mine.id or saved.recipient_id == mine.id)
  }

  var found = Map<Text, Offer>()
  for row in db.offers.all_with_key(it => it.household, mine.id).reversed() {
    if found.size >= history_size and now >= row.value().expires_at() { break }
    found[row.key()] = row.value()
  }

  found
}

// In the order that the offers were made.
pub fn ids_to_hand_over(db: State, mine: Home) -> List<Text> {
  claim every id: Text { result.has(id) == db.handovers.has((mine.id, id)) }
  claim identical(result, db.handovers.all().under(mine.id).keys().map(key => key.1))

  db.handovers.all().under(mine.id).keys().map(key => key.1)
}

pub fn has_to_hand_over(db: State, mine: Home, id: Str) -> Bool { db.handovers.has((mine.id, id)) }

// The other household in an offer.
pub data Partner { id: Text, name: Text, contact: Text? }

// From when an offer was sent. That leaves at least 16 days for the handoff.
const contact_lifetime = 24h * 30

// The claim on `offers.view_of` says exactly when this has contact details.
pub fn partner(db: State, mine: Home, saved: Offer, now: Moment) -> Partner {
  id = if saved.proposer_id == mine.id { saved.recipient_id } else { saved.proposer_id }
  theirs = db.profile_of(id)
  may_reach = saved.status == :accepted
    and now < saved.made_at + contact_lifetime
    and is_neighbor(db, mine, id, theirs)
  Partner { id, name: theirs.name, contact: if may_reach { theirs.contact } else { none } }
}

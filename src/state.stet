// What the server saves, and the rules that it follows. Rows are held in memory, and each change is
// synced to a log on disk before the reply is sent.
import time { Date }
import server/members
import server/private_rows { Private }
import server/saved_state
import server/store
import ../share/profile { Profile, spelling_key }
import ./alaska
import ./freezer { Freezer }
import ./offer { Offer }
import ./roles { Role }
import ./rules

// A form shows the message that follows each `where`.
pub type UserName = Text
  where not it.is_blank() and it.char_count() <= 100, "Enter a name of up to 100 characters."

pub data Household { profile: Profile }

// A name isn't a unique key. A closed household keeps its row, and older ones may share a name.
pub data HouseholdIndexes { community: store.Index<Text>, name: store.Index<(Text, Text)> }

pub HouseholdIndexes is store.Indexes<Text, Household> {
  fn add_keys(edit self, _id: Text, household: Household) {
    @community.add(spelling_key(household.profile.community))
    @name.add(household.profile.place_and_name())
  }
}

// A person's place in a household.
pub data Resident { household_id: Text }

pub data ResidentIndexes { household: store.Index<Text> }

pub ResidentIndexes is store.Indexes<Text, Resident> {
  fn add_keys(edit self, _id: Text, resident: Resident) { @household.add(resident.household_id) }
}

// An invitation to join a household.
pub data Invitation { inviter_id: Text, inviter_email: Text }

pub data InvitationIndexes { address: store.Index<Text> }

pub InvitationIndexes is store.Indexes<(Text, Text), Invitation> {
  fn add_keys(edit self, key: (Text, Text), _invitation: Invitation) { @address.add(key.1) }
}

pub data OfferIndexes { household: store.Index<Text> }

pub OfferIndexes is store.Indexes<Text, Offer> {
  fn add_keys(edit self, _id: Text, saved: Offer) {
    @household.add(saved.proposer_id)
    @household.add(saved.recipient_id)
  }
}

// A trade that a household still has to hand over. One with no such row is under "Traded".
pub data Handover {}

pub type State {
  // By user id. Show these to others, and not email addresses.
  pub names: store.Table<Text, UserName> = store.Table(),
  pub residents: store.Table<Text, Resident, store.InMemory, ResidentIndexes> = store.Table(),
  pub disabled_at: store.Table<Text, Moment> = store.Table(),
  pub household_starts: store.Table<Text, List<Moment>> = store.Table(),  // only the latest few

  // By household id.
  pub households: store.Table<Text, Household, store.InMemory, HouseholdIndexes> = store.Table(),
  pub freezers: store.Table<Text, Private<Freezer>> = store.Table(),

  // By household id, and then the `address_key` of whoever is invited.
  pub invitations: store.Table<(Text, Text), Invitation, store.InMemory, InvitationIndexes> =
    store.Table(),

  // By offer id, which is the order that they were made in.
  pub offers: store.Table<Text, Offer, store.InMemory, OfferIndexes> = store.Table(),

  // By household id, and then offer id.
  pub handovers: store.Table<(Text, Text), Handover> = store.Table(),
}

pub State is store.Tables

pub const database = saved_state.Database<State>.new()

// Users sign in with an email address that they've shown is theirs. Their session is in a cookie.
pub const store_options: saved_state.Options = saved_state.Options {
  members: members.Options {
    token_transport: :cookie,
    names: :confirmed_emails,
    // So that an admin who leaves can be removed by another.
    top_role: Role.admin.rank(),
  },
}

pub State is saved_state.Stored {
  keeps_members = true
  keeps_jobs = true
  staff_role = Role.staff.rank()  // The lowest rank for an export that takes `Staff`.

  // This runs after every change, whichever mutation, job or sign-up made it. If a rule is broken,
  // nothing is saved.
  fn rules(before: State, after: State, edit tx: saved_state.Tx) {
    // A new table won't compile until it's listed here, as a reminder to give it a rule.
    State {
      names,
      disabled_at,
      residents: _,
      household_starts: _,
      households: _,
      freezers: _,
      invitations: _,
      offers: _,
      handovers: _,
    } = after

    only_own_name = names.all_changes(before.names, (member_id, _, _) => member_id == tx.user_id)
    tx.guard_rule(
      "only staff can set someone else's name",
      only_own_name or tx.role >= Role.staff.rank(),
    )

    only_staff_disable =
      disabled_at.all_changes(before.disabled_at, (_, _, _) => tx.role >= Role.staff.rank())
    tx.guard_rule("only staff disable or enable someone", only_staff_disable)

    kept_profiles = tx.keeps_rule(
      "only its own people change a household",
      rules.only_own_profile(before, after, tx.user_id),
    )
    proved require kept_profiles

    kept_names = tx.keeps_rule(
      "no household takes a name that another in its place has",
      rules.takes_only_free_names(before, after),
    )
    proved require kept_names

    kept_letters = tx.keeps_rule(
      "a household's new name or place has a letter or a digit",
      rules.new_names_have_letters(before, after),
    )
    proved require kept_letters

    kept_starts = tx.keeps_rule(
      "a person starts only a few households in a day",
      rules.few_starts_a_day(before, after, tx.user_id, tx.now),
    )
    proved require kept_starts

    kept_invitations = tx.keeps_rule(
      "only its own people invite someone to a household",
      rules.only_own_invitations(before, after, tx.user_id),
    )
    proved require kept_invitations

    address = address_of(tx.members, tx.user_id)
    kept_cancellations = tx.keeps_rule(
      "an invitation is removed only by its household, or by its guest's joining",
      rules.only_own_cancellations(before, after, tx.user_id, address),
    )
    proved require kept_cancellations

    kept_residents = tx.keeps_rule(
      "people join by invitation, and only a housemate removes them",
      rules.joins_by_invitation(before, after, tx.user_id, address),
    )
    proved require kept_residents

    kept_departures = tx.keeps_rule(
      "someone who leaves a household has no way back but a new invitation",
      rules.leaves_no_way_back(before, after, tx.members),
    )
    proved require kept_departures

    kept_freezers = tx.keeps_rule(
      "nobody changes another's freezer, except by accepting its offer",
      rules.only_own_freezer(before, after, tx.user_id),
    )
    proved require kept_freezers

    today = alaska.date(tx.now)
    kept_dates = tx.keeps_rule(
      "a count is dated the day that it's saved",
      rules.counts_dated_today(before, after, today),
    )
    proved require kept_dates

    kept_proposals = tx.keeps_rule(
      "an offer starts open, in its proposer's name",
      rules.offers_start_open(before, after, tx.user_id),
    )
    proved require kept_proposals

    kept_answers = tx.keeps_rule(
      "an offer is answered once, unchanged, by the right household",
      rules.answered_once(before, after, tx.user_id),
    )
    proved require kept_answers

    kept_deadlines = tx.keeps_rule(
      "an offer is dated when it's made, and answered before it expires",
      rules.answered_in_time(before, after, tx.now),
    )
    proved require kept_deadlines

    kept_neighbors = tx.keeps_rule(
      "an offer is made and accepted only between neighbors",
      rules.only_between_neighbors(before, after),
    )
    proved require kept_neighbors

    kept_trades = tx.keeps_rule(
      "accepting moves only spares, and changes both freezers",
      rules.accepting_trades_spares(before, after, today),
    )
    proved require kept_trades

    kept_listing = tx.keeps_rule(
      "accepting puts a trade on both households' lists to hand over",
      rules.accepting_lists_the_trade(before, after),
    )
    proved require kept_listing

    kept_lists = tx.keeps_rule(
      "a household has only its own accepted trades to hand over",
      rules.lists_only_own_trades(before, after),
    )
    proved require kept_lists

    kept_handovers = tx.keeps_rule(
      "only its own people take a trade off a household's list, or put it back",
      rules.only_own_handovers(before, after, tx.user_id),
    )
    proved require kept_handovers
  }
}

pub fn State.lives_in(self, user_id: Str, household_id: Str) -> Bool {
  // The rules and the exports both call this, so only this claim would notice a mistake in it.
  claim result == (@residents.get(user_id)?.household_id == household_id)

  @residents.get(user_id) is some(resident) and resident.household_id == household_id
}

// For claims, and "" for someone who has no household. It mustn't share any code with
// `access.home`, which those claims check.
pub spec fn State.household_of(self, user_id: Str) -> Text {
  @residents.row(user_id)?.household_id else ""
}

pub fn State.resident_ids(self, household_id: Str) -> List<Text> {
  @residents.all_with_key(it => it.household, household_id).keys()
}

// Whether anyone is there to answer an offer.
pub fn State.is_active(self, household_id: Str) -> Bool {
  claim result == any id: Text { @lives_in(id, household_id) and not @disabled_at.has(id) }

  @resident_ids(household_id).any(id => not @disabled_at.has(id))
}

pub fn State.has_people(self, household_id: Str) -> Bool {
  claim result == any id: Text { @lives_in(id, household_id) }

  not @resident_ids(household_id).is_empty()
}

// Whether another household has this name in this place. Its people may all be disabled.
pub fn State.is_name_taken(self, profile: Profile, own_id: Str) -> Bool {
  // The rules and the exports both call this, so only this claim would notice a mistake in it.
  claim result == any id: Text {
    id != own_id
      and @households.row(id) is some(other)
      and spelling_key(other.profile.community) == spelling_key(profile.community)
      and spelling_key(other.profile.name) == spelling_key(profile.name)
      and @has_people(id)
  }

  @households
    .all_with_key(it => it.name, profile.place_and_name())
    .keys()
    .any(id => id != own_id and @has_people(id))
}

// When a person started a household in the last 24 hours.
pub fn State.recent_starts(self, user_id: Str, now: Moment) -> List<Moment> {
  // The rules and the exports both call this, so only this claim would notice a mistake in it.
  claim if @household_starts.row(user_id) is some(starts) {
    result == starts.filter(at => now < at + 24h)
  }

  (@household_starts.get(user_id) else []).filter(at => now < at + 24h)
}

pub fn State.profile_of(self, household_id: Str) -> Profile {
  (@households.get(household_id) else panic("a household's row is never removed")).profile
}

pub fn address_key(address: Str) -> Text { address.lower_ascii() }

pub fn address_of(accounts: members.Members, user_id: Str) -> Text {
  address_key(accounts.get(user_id)?.name else "")
}

// This opens anyone's freezer, so a claim in main.stet lists the few functions that may reach it.
pub fn State.open_freezer(self, household_id: Str) -> Freezer {
  stored = @freezers.get(household_id) else return Freezer {}
  stored.read(private_rows.read_as(stored.owner)) else never
}

pub fn State.put_freezer(edit self, household_id: Str, take contents: Freezer) {
  claim identical(@open_freezer(household_id), contents)

  @freezers.put(household_id, Private(household_id, contents))
}

// Moves an offer's food between the two freezers. It panics unless both can spare their part.
pub fn State.trade(edit self, agreed: Offer, today: Date) {
  claim rules.has_traded(old self, self, agreed.proposer_id, agreed.terms, today)
  claim rules.has_traded(old self, self, agreed.recipient_id, agreed.terms.flipped(), today)
  claim every id: Text {
    rules.are_changes_dated((old self).open_freezer(id), @open_freezer(id), today)
  }

  claim every id: Text {
    id == agreed.proposer_id
      or id == agreed.recipient_id
      or identical(@freezers.row(id), (old @freezers).row(id))
  }

  proposers = @open_freezer(agreed.proposer_id).after_trade(agreed.terms, today)
  recipients = @open_freezer(agreed.recipient_id).after_trade(agreed.terms.flipped(), today)
  @put_freezer(agreed.proposer_id, proposers)
  @put_freezer(agreed.recipient_id, recipients)
}

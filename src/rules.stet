// The rules that every change has to follow. Each compares the State before a change with the State
// after it. state.stet enforces them, and has them proved.
import time { Date }
import server/members { Members }
import ../share/foods { Food }
import ../share/profile { has_letter_or_digit }
import ../share/stock { Stock }
import ../share/terms { Terms }
import ./freezer { Freezer }
import ./offer { Offer }
import ./state { Household, Resident, State }

pub fn only_own_profile(before: State, after: State, user_id: Str) -> Bool {
  after.households.all_changes(before.households, (id, was, _) => {
    was is none or before.lives_in(user_id, id)
  })
}

// A household takes a name by starting, by being renamed or by moving. It would also take one back
// if someone joined it after it had closed.
pub fn takes_only_free_names(before: State, after: State) -> Bool {
  after.households.all_changes(before.households, (id, was, current) => {
    was?.profile.place_and_name() == current?.profile.place_and_name() or has_own_name(after, id)
  })
    and after.residents.all_changes(before.residents, (_, _, current) => {
      Resident { household_id } = current else return true
      before.has_people(household_id) or has_own_name(after, household_id)
    })
}

fn has_own_name(db: State, id: Str) -> Bool {
  household = db.households.get(id) else return true
  not db.is_name_taken(household.profile, id)
}

// A household may keep a name or a place that it already has.
pub fn new_names_have_letters(before: State, after: State) -> Bool {
  after.households.all_changes(before.households, (_, was, current) => {
    Household { profile } = current else return true
    (was?.profile.name == profile.name or has_letter_or_digit(profile.name))
      and (was?.profile.community == profile.community or has_letter_or_digit(profile.community))
  })
}

// Each new household can make its own offers and send its own mail, and its row is never removed.
pub const max_starts_a_day = 3

pub fn few_starts_a_day(before: State, after: State, user_id: Str, now: Moment) -> Bool {
  earlier = before.recent_starts(user_id, now)
  is_counted =
    earlier.size < max_starts_a_day and after.household_starts.get(user_id) == earlier + [now]
  after.households.all_changes(before.households, (_, was, _) => was is not none or is_counted)
    and after.household_starts.all_changes(before.household_starts, (id, _, _) => {
      id == user_id and is_counted
    })
}

// An invitation ends when its inviter leaves, so it mustn't be in someone else's name.
pub fn only_own_invitations(before: State, after: State, user_id: Str) -> Bool {
  after.invitations.all_changes(before.invitations, (key, _, current) => {
    made = current else return true
    made.inviter_id == user_id and before.lives_in(user_id, key.0)
  })
}

pub fn only_own_cancellations(before: State, after: State, user_id: Str, address: Str) -> Bool {
  after.invitations.all_changes(before.invitations, ((household_id, guest), _, current) => {
    current is not none
      or before.lives_in(user_id, household_id)
      or (guest == address and after.lives_in(user_id, household_id))
  })
}

// Whoever starts a household needs no invitation to it.
pub fn joins_by_invitation(before: State, after: State, user_id: Str, address: Str) -> Bool {
  after.residents.all_changes(before.residents, (id, was, current) => match (was, current) {
    (_, some(Resident { household_id })) => id == user_id
      and (not before.households.has(household_id)
        or before.invitations.has((household_id, address)))
    (some(Resident { household_id }), none) => before.lives_in(user_id, household_id)
    (none, none) => true
  })
}

// Nobody who goes leaves an invitation behind, either to their own address or in their name.
pub fn leaves_no_way_back(before: State, after: State, accounts: Members) -> Bool {
  after.residents.all_changes(before.residents, (id, was, _) => {
    Resident { household_id } = was else return true
    if after.lives_in(id, household_id) { return true }
    not after.invitations.has((household_id, state.address_of(accounts, id)))
      and after.invitations.all().under(household_id).values().all(it => it.inviter_id != id)
  })
}

pub fn only_own_freezer(before: State, after: State, user_id: Str) -> Bool {
  after.freezers.all_changes(before.freezers, (id, _, _) => {
    before.lives_in(user_id, id) or has_offer_accepted(before, after, id)
  })
}

fn has_offer_accepted(before: State, after: State, proposer_id: Str) -> Bool {
  not after.offers.all_changes(before.offers, (_, was, current) => {
    just_accepted(was, current)?.proposer_id != proposer_id
  })
}

fn just_accepted(was: Offer?, current: Offer?) -> Offer? {
  if was?.status != :accepted and current?.status == :accepted { current } else { none }
}

// A count that was dated in the future would stand still until then, and what had been eaten
// meanwhile would show up as spare.
pub fn counts_dated_today(before: State, after: State, today: Date) -> Bool {
  after.freezers.all_changes(before.freezers, (id, _, _) => {
    are_changes_dated(before.open_freezer(id), after.open_freezer(id), today)
  })
}

pub fn are_changes_dated(was: Freezer, current: Freezer, today: Date) -> Bool {
  current.stocks.all((food, saved) => saved.as_of == today or was.stocks.get(food) == saved)
}

pub fn offers_start_open(before: State, after: State, user_id: Str) -> Bool {
  after.offers.all_changes(before.offers, (_, was, current) => match (was, current) {
    (none, some(made)) => made.status == :open and before.lives_in(user_id, made.proposer_id)
    else => true
  })
}

pub fn answered_once(before: State, after: State, user_id: Str) -> Bool {
  after.offers.all_changes(before.offers, (_, was, current) => {
    made = was else return true
    answered = current else return false
    answerer_id = if answered.status == :withdrawn { made.proposer_id } else { made.recipient_id }
    made.status == :open
      and answered == Offer { ..made, status: answered.status }
      and before.lives_in(user_id, answerer_id)
  })
}

// An offer that was dated later than it's made would stay open for too long.
pub fn answered_in_time(before: State, after: State, now: Moment) -> Bool {
  after.offers.all_changes(before.offers, (_, was, current) => match was {
    none => current?.made_at == now
    some(made) => now < made.expires_at()
  })
}

pub fn only_between_neighbors(before: State, after: State) -> Bool {
  after.offers.all_changes(before.offers, (_, was, current) => {
    if was is none and current is some(made) {
      return is_neighbor_of(before, made.recipient_id, made.proposer_id)
    }

    agreed = just_accepted(was, current) else return true
    is_neighbor_of(before, agreed.proposer_id, agreed.recipient_id)
  })
}

fn is_neighbor_of(db: State, their_id: Str, own_id: Str) -> Bool {
  theirs = db.households.get(their_id) else return false
  own = db.households.get(own_id) else return false
  theirs.profile.is_near(own.profile) and db.is_active(their_id)
}

pub fn accepting_trades_spares(before: State, after: State, today: Date) -> Bool {
  after.offers.all_changes(before.offers, (_, was, current) => {
    agreed = just_accepted(was, current) else return true
    has_traded(before, after, agreed.proposer_id, agreed.terms, today)
      and has_traded(before, after, agreed.recipient_id, agreed.terms.flipped(), today)
  })
}

pub fn has_traded(
  before: State,
  after: State,
  household_id: Str,
  deal: Terms,
  today: Date,
) -> Bool {
  (was, current) = (before.open_freezer(household_id), after.open_freezer(household_id))
  was.can_spare(deal.gives, today) and Food.all.all(food => {
    has_gained(was.stock(food, today), current.stock(food, today), deal.gain(food), today)
  })
}

fn has_gained(was: Stock, current: Stock, packages: Int, today: Date) -> Bool {
  current.on_hand(today) - was.on_hand(today) == packages
    and current.per_week == was.per_week
    and current.harvest == was.harvest
}

pub fn accepting_lists_the_trade(before: State, after: State) -> Bool {
  after.offers.all_changes(before.offers, (id, was, current) => {
    agreed = just_accepted(was, current) else return true
    after.handovers.has((agreed.proposer_id, id)) and after.handovers.has((agreed.recipient_id, id))
  })
}

pub fn lists_only_own_trades(before: State, after: State) -> Bool {
  after.handovers.all_changes(before.handovers, ((household_id, id), _, current) => {
    if current is none { return true }
    agreed = after.offers.get(id) else return false
    agreed.status == :accepted
      and (agreed.proposer_id == household_id or agreed.recipient_id == household_id)
  })
}

pub fn only_own_handovers(before: State, after: State, user_id: Str) -> Bool {
  after.handovers.all_changes(before.handovers, ((household_id, id), _, current) => {
    before.lives_in(user_id, household_id)
      or (current is not none
        and just_accepted(before.offers.get(id), after.offers.get(id)) is not none)
  })
}

// Proposing a swap or a gift, and reading the offers that a household has made and been made.
import calls
import time { Date }
import server/backend { Now, Tx, User }
import ../share/profile { spelling_key }
import ../share/terms { Terms, max_offers_a_day }
import ./access { Home }
import ./alaska
import ./offer { Offer }
import ./offer_mail
import ./state { State }

pub type Note = offer.Note

pub type Stage = yours_to_answer | theirs_to_answer | accepted | declined | withdrawn | expired

// An offer as one of its two households sees it, with `terms` from their side.
pub data OfferView {
  key id: Text,
  partner_id: Text,
  partner_name: Text,
  partner_contact: Text?,
  is_ours: Bool,
  terms: Terms,
  note: Text,
  made_at: Moment,
  expires_at: Moment,
  stage: Stage,
  is_to_hand_over: Bool,
  obstacle: Text?,  // why an open offer couldn't be accepted right now
}

export query list(user: User, db: State, now: Now) -> List<OfferView> {
  claim if succeeds {
    every shown in result { shown.leaks_no_contact(db, user, now) }
  }

  views(db, access.home(db, user), now)
}

export query one(user: User, db: State, now: Now, id: Text) -> OfferView {
  claim if succeeds { result.leaks_no_contact(db, user, now) }

  home = access.home(db, user)
  view_of(db, home, id, access.own_offer(db, home, id), now)
}

// Whoever is sent contact details lives in a neighboring household, and the two have accepted an
// offer that's less than 30 days old. This goes by the saved rows, and not by access.stet.
pub spec fn OfferView.leaks_no_contact(self, db: State, user: User, now: Moment) -> Bool {
  contact = @partner_contact else return true
  own_id = db.residents.row(user.id)?.household_id else return false
  own = db.households.row(own_id)?.profile else return false
  theirs = db.households.row(@partner_id)?.profile else return false
  saved = db.offers.row(@id) else return false
  parties = (saved.proposer_id, saved.recipient_id)
  contact == theirs.contact
    and (parties == (own_id, @partner_id) or parties == (@partner_id, own_id))
    and saved.status == :accepted
    and now < saved.made_at + 720h
    and spelling_key(own.community) == spelling_key(theirs.community)
    and db.is_active(@partner_id)
}

pub fn views(db: State, home: Home, now: Moment) -> List<OfferView> {
  spec recent = access.recent_offers(db, home, now).entry_list()
  claim result.size == recent.size
  claim every i in 0..result.size {
    identical(result[i], view_of(db, home, recent[i].key, recent[i].value, now))
  }

  access.recent_offers(db, home, now).map((id, saved) => view_of(db, home, id, saved, now))
}

pub fn view_of(db: State, home: Home, id: Str, saved: Offer, now: Moment) -> OfferView {
  spec is_neighbor = access.find_neighbor(db, home, result.partner_id, alaska.date(now)) is not none
  claim (result.partner_contact is not none)
    == (saved.status == :accepted and now < saved.made_at + 720h and is_neighbor)

  is_ours = saved.proposer_id == home.id
  partner = access.partner(db, home, saved, now)
  deal = if is_ours { saved.terms } else { saved.terms.flipped() }
  stage = stage_of(saved.status, is_expired: now >= saved.expires_at(), is_ours: is_ours)
  OfferView {
    id,
    partner_id: partner.id,
    partner_name: partner.name,
    partner_contact: partner.contact,
    is_ours,
    terms: deal,
    note: saved.note,
    made_at: saved.made_at,
    expires_at: saved.expires_at(),
    stage,
    is_to_hand_over: access.has_to_hand_over(db, home, id),
    obstacle: if is_open(stage) {
      obstacle(db, home, partner.id, deal, alaska.date(now))
    } else {
      none
    },
  }
}

table stage_of(status: offer.Status, is_expired: Bool, is_ours: Bool) -> Stage {
  :open      | false | false => :yours_to_answer
  :open      | false | true  => :theirs_to_answer
  :open      | true  | _     => :expired
  :accepted  | _     | _     => :accepted
  :declined  | _     | _     => :declined
  :withdrawn | _     | _     => :withdrawn
}

pub fn is_open(stage: Stage) -> Bool { stage is :yours_to_answer | :theirs_to_answer }

// Says why a trade can't be made today. It reads only the partner's listing, so trying one amount
// after another reveals nothing that the neighbors can't already see.
fn obstacle(db: State, home: Home, partner_id: Str, deal: Terms, today: Date) -> Text? {
  claim (result is none)
    == (access.find_neighbor(db, home, partner_id, today) is not none
      and db.open_freezer(home.id).can_spare(deal.gives, today)
      and db.open_freezer(partner_id).can_spare(deal.gets, today))

  partner = access.find_neighbor(db, home, partner_id, today)
    else return "That household is no longer one of your neighbors."
  mine = access.own_freezer(db, home).listing(today)
  if mine.objection("You", deal.gives) is some(reason) { return reason }
  partner.listing.objection(partner.name, deal.gets)
}

// Returns the offer's id. It sets no food aside, since accepting checks both freezers again.
export mutation propose(
  user: User,
  edit db: State,
  edit tx: Tx,
  neighbor_id: Text,
  deal: Terms,
  note: Note,
) -> Text {
  home = access.home(db, user)
  check_proposal(db, home, neighbor_id, deal, tx.now)

  id = tx.new_id()
  db.offers.insert(id, Offer {
    proposer_id: home.id,
    recipient_id: neighbor_id,
    terms: deal,
    note,
    made_at: tx.now,
  })

  offer_mail.queue(db, edit tx, :proposed, id, neighbor_id)
  id
}

pub fn check_proposal(db: State, home: Home, neighbor_id: Str, deal: Terms, now: Moment) {
  today = alaska.date(now)
  _ = access.neighbor(db, home, neighbor_id, today)
  if obstacle(db, home, neighbor_id, deal, today) is some(reason) { fail calls.invalid(reason) }
  check_not_too_many(views(db, home, now), neighbor_id, deal, now)
}

// Both households are shown the same match. If each could propose it, they might trade twice.
pub fn OfferView.duplicates(self, neighbor_id: Str, deal: Terms) -> Bool {
  is_open(@stage) and @partner_id == neighbor_id and @terms.has_same_foods(deal)
}

fn check_not_too_many(earlier: [OfferView], neighbor_id: Str, deal: Terms, now: Moment) {
  if earlier.any(it => it.duplicates(neighbor_id, deal)) {
    fail calls.invalid("There's already an open offer like this between you. Look under Offers.")
  }

  if offers_left(earlier, now) == 0 {
    fail calls.invalid("You've made {max_offers_a_day} offers in a day. Try again tomorrow.")
  }
}

// How many more offers a household may make right now.
pub fn offers_left(earlier: [OfferView], now: Moment) -> Size {
  max(0, max_offers_a_day - earlier.count(it => it.is_ours and it.made_at > now - 24h))
}

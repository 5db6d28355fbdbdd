// An offer as it's saved.
import ../share/terms { Terms }

pub type Note = Text where it.char_count() <= 500, "Keep the note to 500 characters."
pub type Status = open | accepted | declined | withdrawn

// `terms` are from the proposer's side.
pub data Offer {
  proposer_id: Text,
  recipient_id: Text,
  terms: Terms,
  note: Note,
  made_at: Moment,
  status: Status = :open,
} where proposer_id != recipient_id

// A household shouldn't be held to something that it said last season.
const lifetime = 24h * 14

pub fn Offer.expires_at(self) -> Moment {
  // The rules and the exports both call this, so only this claim would notice a longer lifetime.
  claim result == @made_at + 336h

  @made_at + lifetime
}

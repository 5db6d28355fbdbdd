// What a household says about itself. A form shows the message that follows each `where`.
import text_search
import unicode

pub type HouseholdName = Text where is_name(it), "Enter a name of up to 60 characters."
pub type Community = Text where is_name(it), "Enter a town or village of up to 60 characters."
pub type Contact = Text where it.char_count() <= 200, "Keep this to 200 characters."

fn is_name(text: Str) -> Bool {
  not unicode.trim(text).is_empty() and text.char_count() <= 60
}

// Neighbors see the name. They see `contact` only for a while, once they've agreed on a trade.
pub data Profile { name: HouseholdName, community: Community, contact: Contact = "" }

pub fn Profile.is_near(self, other: Profile) -> Bool {
  community_key(@community) == community_key(other.community)
}

// Names are compared just as places are.
pub fn Profile.place_and_name(self) -> (Text, Text) {
  (community_key(@community), community_key(@name))
}

// "St. Mary's" and "st marys" are the same place, so they have the same key.
pub fn community_key(community: Str) -> Text {
  var key = ""
  for letter in text_search.fold(community).chars {
    if unicode.is_letter(letter) or unicode.is_digit(letter) { key.push_char(letter) }
  }

  key
}

// This isn't part of the types above, since a household that was saved without one still has to
// open. Unicode counts a few invisible fillers as letters, but no reader would.
pub fn has_letter_or_digit(text: Str) -> Bool {
  community_key(text).chars.any(it => not unicode.is_default_ignorable(it))
}

expect community_key(" St. Mary’s") == community_key("st marys")
expect community_key("Utqiaġvik") == community_key("UTQIAGVIK")
expect community_key("Homer") != community_key("Hope")

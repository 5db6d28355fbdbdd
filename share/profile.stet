// What a household says about itself. A form shows the message that follows each `where`.
import text_search
import unicode

pub type HouseholdName = Text where is_name(it), "Enter a name of up to 60 characters."
pub type Community = Text where is_name(it), "Enter a town or village of up to 60 characters."
pub type Contact = Text where it.char_count() <= 200, "Keep this to 200 characters."

fn is_name(text: Str) -> Bool {
  not unicode.trim(text).is_empty() and text.char_count() <= 60
}

// Neighbors see the name. They see `contact` only for a while, once they've agreed on a trade.
pub data Profile { name: HouseholdName, community: Community, contact: Contact = "" }

pub fn Profile.is_near(self, other: Profile) -> Bool {
  spelling_key(@community) == spelling_key(other.community)
}

pub fn Profile.place_and_name(self) -> (Text, Text) {
  (spelling_key(@community), spelling_key(@name))
}

// Two spellings of one place, or of one household's name, have the same key, as "St. Mary's" and
// "st marys" do.
pub fn spelling_key(text: Str) -> Text {
  var key = ""
  for letter in text_search.fold(text).chars {
    if unicode.is_letter(letter) or unicode.is_digit(letter) { key.push_char(letter) }
  }

  key
}

// This isn't part of the types above, since a household that was saved without one still has to
// open. Unicode counts a few invisible fillers as letters, but no reader would.
pub fn has_letter_or_digit(text: Str) -> Bool {
  spelling_key(text).chars.any(it => not unicode.is_default_ignorable(it))
}

expect spelling_key(" St. Mary’s") == spelling_key("st marys")
expect spelling_key("Utqiaġvik") == spelling_key("UTQIAGVIK")
expect spelling_key("Homer") != spelling_key("Hope")

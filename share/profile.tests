fn all_chars() -> List<Char> {
  var found = List<Char>()
  for code in 0..=0x10ffff {
    if Char.of(u32(code)) is some(it) { found.push(it) }
  }

  found
}

// Unicode's categories Z and P are spaces and punctuation. People type Sk for an apostrophe, and Cf
// is invisible.
test "no space, punctuation or invisible character makes another place" {
  for mark in all_chars() {
    kind = unicode.category(mark).label
    if kind.starts_with("Z") or kind.starts_with("P") or kind is "Sk" | "Cf" | "Cc" {
      expect spelling_key("{mark}Hooper{mark}Bay{mark}") == spelling_key("Hooper Bay")
    }
  }
}

test "another letter or digit does make another place" {
  places = "abcdefghijklmnopqrstuvwxyz0123456789жк村".chars.list().map(it => Text("Mile {it}"))
  expect Set.of(places.map(place => spelling_key(place))).size == places.size
}

// The okina and the modifier apostrophe are typed as punctuation, and the tatweel only stretches a
// word.
test "a name needs a letter or a digit that can be seen, in any script" {
  for mark in all_chars() {
    kind = unicode.category(mark).label
    if kind == "Cn" { continue }  // These aren't characters yet.
    is_filler = mark is '\u{115f}' | '\u{1160}' | '\u{3164}' | '\u{ffa0}'
    is_punctuation = mark is '\u{2bb}' | '\u{2bc}' | '\u{640}'
    expect has_letter_or_digit("-{mark}.")
      == ((kind.starts_with("L") or kind == "Nd") and not is_filler and not is_punctuation)
  }
}

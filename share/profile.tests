fn all_chars() -> List<Char> {
  var found = List<Char>()
  for code in 0..=0x10ffff {
    if Char.of(u32(code)) is some(it) { found.push(it) }
  }

  found
}

// Unicode's categories Z and P are spaces and punctuation. People type Sk for an apostrophe, and Cf
// is invisible.
test "no space, punctuation or invisible character makes another place" {
  for mark in all_chars() {
    kind = unicode.category(mark).label
    if kind.starts_with("Z") or kind.starts_with("P") or kind is "Sk" | "Cf" | "Cc" {
      expect community_key("{mark}Hooper{mark}Bay{mark}") == community_key("Hooper Bay")
    }
  }
}

test "another letter or digit does make another place" {
  places = "abcdefghijklmnopqrstuvwxyz0123456789жк村".chars.list().map(it => Text("Mile {it}"))
  expect Set.of(places.map(place => community_key(place))).size == places.size
}

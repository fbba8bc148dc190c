// Shows the table's names so that a reader can tell them apart.
import printf
import unicode

// What can be seen of a name, in a picture that closes up spaces and skips invisible characters.
pub fn appearance(name: Str) -> Text {
  var visible = ""
  for char in printf.replace_control_chars(name).chars {
    if not unicode.is_default_ignorable(char) { visible.push_char(char) }
  }

  unicode.words(visible).join(" ")
}

// Puts a wrapped heading on one line. A line break and any whitespace around it become one space.
pub fn unwrapped(heading: Str) -> Text {
  var text = ""
  for char in heading.chars {
    is_line_break = char is '\n'..='\r' | '\u{85}' | '\u{2028}' | '\u{2029}'
    text.push_char(if is_line_break { '\n' } else { char })
  }

  text.lines().map(line => unicode.trim(line)).filter(line => not line.is_empty()).join(" ")
}

// The same for two names that differ only in case, spacing and invisible characters.
pub fn loose_key(name: Str) -> Text {
  var printed = ""
  for char in name.chars {
    if char.is_space() or char.is_unsafe_to_print() or unicode.is_default_ignorable(char) {
      continue
    }

    printed.push_char(char)
  }

  unicode.name_key(printed)
}

// A quick way to tell that most names don't have this loose key. It only judges plain ASCII.
pub fn starts_unlike(name: Str, key: Str) -> Bool {
  name.get(0) is some('!'..='~')
    and key.get(0) is some('!'..='~')
    and name[0].lower_ascii() != key[0]
}

// Puts a name in quotes, and spells out what couldn't be seen, as in "Oak<U+00A0>Hill".
pub fn quoted(name: Str) -> Text {
  var text = "\""
  for char in name.chars {
    is_plain = if char.is_space() {
      char == ' ' and not text.ends_with(" ")
    } else {
      char != '<' and not char.is_unsafe_to_print() and not unicode.is_default_ignorable(char)
    }

    if is_plain { text.push_char(char) } else { text.add("<U+{Int(char).hex(4).upper_ascii()}>") }
  }

  text + "\""
}

// Names a district with its kind, as in "Ward 3", unless the table already has.
pub fn with_kind(kind: Str, district: Str) -> Text {
  if district.starts_with("{kind} ") { district } else { "{kind} {district}" }
}

// Adds the district that it's named within, as in "Ward 3 of City Avon".
pub fn with_home(district: Str, home: Str) -> Text { "{district} of {home}" }

// Whether `with_kind` would make two districts look the same, or one look as if it had no name. A
// district that has a home is shown with it.
pub fn has_lookalikes(kind: Str, districts: [Text], homes: [Text?] = []) -> Bool {
  nameless = appearance(kind)
  var seen = Set<Text>()
  for at, district in districts {
    var shown = appearance(with_kind(kind, district))
    if shown == nameless { return true }
    if homes.get(at) is some(some(home)) { shown = with_home(shown, appearance(home)) }
    if not seen.add(shown) { return true }
  }

  false
}

expect quoted("Oak  Hill\u{a0}Peña") == "\"Oak <U+0020>Hill<U+00A0>Peña\""
expect not has_lookalikes("Ward", ["3", "Ward 4", "Oak Hill", "OakHill", "oak hill"])

test "no name starts unlike its own key" (rest: Text) {
  first = each("", " ", "\u{feff}", "W", "7", "N\u{303}", "İ", "\u{212a}", "<\u{338}")
  expect not starts_unlike(first + rest, loose_key(first + rest))
}

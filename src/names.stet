// Tidies the table's names as they're read, and shows them so that a reader can tell them apart.
import printf
import unicode

pub fn is_blank(cell: Str) -> Bool {
  claim result == every char in cell.chars { char.is_space() }

  cell.chars.all(char => char.is_space())
}

// Names that look the same have to be the same, however their accents were typed.
pub fn tidy(cell: Str) -> Text {
  trimmed = unicode.trim(cell)
  if trimmed.is_ascii() { trimmed } else { unicode.nfc(trimmed) }
}

// What can be seen of a name, in a picture that closes up spaces and skips invisible characters.
pub fn appearance(name: Str) -> Text {
  var visible = ""
  for char in printf.replace_control_chars(name).chars {
    if not unicode.is_default_ignorable(char) { visible.push_char(char) }
  }

  unicode.words(visible).join(" ")
}

// Puts a name in quotes, and spells out what couldn't be seen, as in "Oak<U+00A0>Hill".
pub fn quoted(name: Str) -> Text {
  var text = "\""
  for char in name.chars {
    is_plain = if char.is_space() {
      char == ' ' and not text.ends_with(" ")
    } else {
      char != '<' and not char.is_unsafe_to_print() and not unicode.is_default_ignorable(char)
    }

    if is_plain { text.push_char(char) } else { text.add("<U+{Int(char).hex(4).upper_ascii()}>") }
  }

  text + "\""
}

// Names a district with its kind, as in "Ward 3", unless the table already has.
pub fn with_kind(kind: Str, district: Str) -> Text {
  if district.starts_with("{kind} ") { district } else { "{kind} {district}" }
}

// Adds the district that it's named within, as in "Ward 3 of City Avon".
pub fn with_home(district: Str, home: Str) -> Text { "{district} of {home}" }

// Whether `with_kind` would make two districts look the same, or one look as if it had no name. A
// district that has a home is shown with it.
pub fn has_lookalikes(kind: Str, districts: [Text], homes: [Text?] = []) -> Bool {
  nameless = appearance(kind)
  var seen = Set<Text>()
  for at, district in districts {
    var shown = appearance(with_kind(kind, district))
    if shown == nameless { return true }
    if homes.get(at) is some(some(home)) { shown = with_home(shown, appearance(home)) }
    if not seen.add(shown) { return true }
  }

  false
}

expect quoted("Oak  Hill\u{a0}Peña") == "\"Oak <U+0020>Hill<U+00A0>Peña\""
expect not has_lookalikes("Ward", ["3", "Ward 4", "Oak Hill", "OakHill", "oak hill"])

// Decides what each of the table's columns is for.
import unicode

pub type Role = kind | address | ignored

// The user's own choice for a column, which replaces the guess.
pub data Choice { heading: Text, role: Role }

const range_end_words: List<Text> = ["to", "high", "hi", "end", "last", "max"]

const other_address_words: List<Text> = [
  "street", "st", "road", "name", "prefix", "suffix", "type", "direction", "dir", "pre", "post",
  "segment", "seg", "id", "address", "addr", "range", "house", "number", "num", "no", "unit", "apt",
  "from", "low", "lo", "start", "first", "min", "side", "parity", "odd", "even", "left", "right",
]

// Splits a heading such as "FromAddr" or "from_addr" into its words, in lower case.
fn words_of(heading: Str) -> List<Text> {
  var spaced = "", follows_lower_case = false
  for char in heading.chars {
    if follows_lower_case and unicode.is_upper(char) { spaced.push(' ') }
    spaced.push_char(if unicode.is_letter(char) { char } else { ' ' })
    follows_lower_case = unicode.is_lower(char)
  }

  unicode.words(spaced).map(word => unicode.lower(word))
}

// A column is part of the address if its heading is made only of words that describe addresses.
fn guess_role(heading: Str) -> Role {
  if heading.is_empty() { return :ignored }

  words = words_of(heading)
  is_address = not words.is_empty()
    and words.all(word => range_end_words.has(word) or other_address_words.has(word))

  // "House number" is part of an address, but "House" or "St House" alone is the state house.
  if is_address and words != ["house"] and words != ["st", "house"] { :address } else { :kind }
}

// Whether what the user typed names the column with this heading.
pub fn is_same_heading(typed: Str, heading: Str) -> Bool {
  unicode.name_key(typed) == unicode.name_key(heading)
}

pub fn Choice.names(self, heading: Str) -> Bool { is_same_heading(@heading, heading) }

pub fn role_of(heading: Str, choices: [Choice]) -> Role {
  choices.first_where(choice => choice.names(heading))?.role else guess_role(heading)
}

// Whether an address column holds the high end of a range, as "To" does.
pub fn ends_range(heading: Str) -> Bool { words_of(heading).any(word => range_end_words.has(word)) }

test "the usual address headings are recognized" {
  heading = each("street", "Street Name", "FromAddr", "HIGH_NUM", "Odd/Even", "House number", "ID")
  expect guess_role(heading) == :address
}

test "any other heading is a kind of district" {
  heading = each("Ward", "High school", "House", "Precinct ID", "ZIP", "2024", "選挙区")
  expect guess_role(heading) == :kind
}

test "of the headings made of address words, just the state house's are kinds, however written" {
  gap = each(" ", "_", "-", ". ", "")
  words = (range_end_words + other_address_words).map(word => word[..1].upper_ascii() + word[1..])
  var headings = copy words
  for first in words {
    for second in words { headings.push("{first}{gap}{second}") }
    headings.append(["{first}{gap}St{gap}House", "St{gap}House{gap}{first}"])
  }

  kinds = headings.filter(heading => guess_role(heading) == :kind)
  expect kinds.sorted() == ["House", "St{gap}House"]
  for kind in kinds {
    expect guess_role(kind.upper_ascii()) == :kind and guess_role(kind.lower_ascii()) == :kind
  }
}

expect guess_role("") == :ignored
expect ends_range("ToAddr") and not ends_range("From")

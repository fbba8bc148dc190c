// Decides what each of the table's columns is for, and how the address columns are joined.
import unicode
import ./headings { check_is_heading, is_same_heading }
import ./problems { Problem }

pub type Role = kind | address | ignored

// The user's own choice for a column, which replaces the guess.
pub data Choice { heading: Text, role: Role }

fn Choice.is_for(self, heading: Str) -> Bool { is_same_heading(@heading, heading) }

const range_start_words: List<Text> = ["from", "low", "lo", "start", "first", "min"]
const range_end_words: List<Text> = ["to", "high", "hi", "end", "last", "max"]

const other_address_words: List<Text> = [
  "street", "st", "road", "name", "prefix", "suffix", "type", "direction", "dir", "pre", "post",
  "segment", "seg", "id", "address", "addr", "range", "house", "number", "num", "no", "unit", "apt",
  "side", "parity", "odd", "even", "left", "right",
]

const address_words = range_start_words + range_end_words + other_address_words

// Splits a heading such as "FromAddr2" or "from_addr_2" into its words and numbers, in lower case.
fn words_of(heading: Str) -> List<Text> {
  var spaced = "", previous: Char = ' '
  for char in heading.chars {
    starts_word = (unicode.is_lower(previous) and unicode.is_upper(char))
      or unicode.is_digit(previous) != unicode.is_digit(char)
    if starts_word { spaced.push(' ') }
    spaced.push_char(if unicode.is_letter(char) or unicode.is_digit(char) { char } else { ' ' })
    previous = char
  }

  unicode.words(spaced).map(word => unicode.lower(word))
}

// A column is part of the address if its heading is made only of words that describe addresses.
fn guess_role(heading: Str) -> Role {
  if heading.is_empty() { return :ignored }

  words = words_of(heading).filter(word => not word.chars.all(char => unicode.is_digit(char)))
  is_address = not words.is_empty() and words.all(word => address_words.has(word))

  // "House number" is part of an address, but "House" or "St House" alone is the state house.
  if is_address and words != ["house"] and words != ["st", "house"] { :address } else { :kind }
}

// Whether two columns hold the low and high ends of one range, as "From left" and "To left" do.
fn are_range(first: Str, second: Str) -> Bool {
  (low, high) = (words_of(first), words_of(second))
  if low.size != high.size { return false }

  differing = List<Size>.filled_by(low.size, at => at).filter(at => low[at] != high[at])
  differing is [at] and range_start_words.has(low[at]) and range_end_words.has(high[at])
}

fn check_choices(choices: [Choice], headings: [Text]) {
  for choice in choices {
    check_is_heading(choice.heading, headings)
    if choices.any(other => other.is_for(choice.heading) and other.role != choice.role) {
      fail Problem.two_roles(choice.heading)
    }
  }
}

// `ends_range` is whether it ends a range that the address column before it starts.
type AddressColumn { at: Size, ends_range: Bool }

// The positions of the columns in each role.
pub type Roles {
  pub readonly kinds: List<Size> = [],
  address: List<AddressColumn> = [],
  pub readonly unheaded: List<Size> = [],  // left out for lack of a heading, and not by choice
}

pub fn assign_roles(headings: [Text], choices: [Choice]) -> Roles {
  check_choices(choices, headings)

  var roles = Roles {}
  for at, heading in headings {
    chosen = choices.first_where(choice => choice.is_for(heading))?.role
    match chosen else guess_role(heading) {
      :kind => roles.kinds.push(at)
      :address => {
        ends_range =
          roles.address.last() is some(before) and are_range(headings[before.at], heading)
        roles.address.push(AddressColumn { at, ends_range })
      }
      :ignored => if chosen is none { roles.unheaded.push(at) }
    }
  }

  roles
}

pub fn Roles.address_headings(self, headings: [Text]) -> List<Text> {
  @address.map(column => headings[column.at])
}

// Joins a row's address cells, as in "Oak St 100–198 even".
pub fn Roles.address_of(self, cells: [Text]) -> Text {
  var address = "", follows_number = false
  for column in @address {
    cell = unicode.trim(cells[column.at])
    if not cell.is_empty() {
      if not address.is_empty() {
        address.add(if column.ends_range and follows_number { "–" } else { " " })
      }

      address.add(cell)
    }

    follows_number = cell.to_int() is not none
  }

  address
}

test "the usual address headings are recognized" {
  heading = each("street", "Street Name", "FromAddr", "HIGH_NUM", "Odd/Even", "House number", "ID")
  expect guess_role(heading) == :address
}

test "any other heading is a kind of district" {
  heading = each("Ward", "High school", "House", "Precinct ID", "ZIP", "2024", "選挙区")
  expect guess_role(heading) == :kind
}

test "of the headings made of address words, just the state house's are kinds, however written" {
  gap = each(" ", "_", "-", ". ", "")
  words = address_words.map(word => word[..1].upper_ascii() + word[1..])
  var headings = copy words
  for first in words {
    for second in words { headings.push("{first}{gap}{second}") }
    headings.append(["{first}{gap}St{gap}House", "St{gap}House{gap}{first}"])
  }

  kinds = headings.filter(heading => guess_role(heading) == :kind)
  expect kinds.sorted() == ["House", "St{gap}House"]
  for kind in kinds {
    expect guess_role(kind.upper_ascii()) == :kind and guess_role(kind.lower_ascii()) == :kind
  }
}

expect guess_role("") == :ignored and guess_role("Address2") == :address
expect are_range("FromAddr", "ToAddr") and not are_range("To", "From")

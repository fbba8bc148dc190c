// Decides what each of the table's columns is for.
import unicode
import ./headings { is_same_heading }

pub type Role = kind | address | ignored

// The user's own choice for a column, which replaces the guess.
pub data Choice { heading: Text, role: Role }

const range_start_words: List<Text> = ["from", "low", "lo", "start", "first", "min"]
const range_end_words: List<Text> = ["to", "high", "hi", "end", "last", "max"]

const other_address_words: List<Text> = [
  "street", "st", "road", "name", "prefix", "suffix", "type", "direction", "dir", "pre", "post",
  "segment", "seg", "id", "address", "addr", "range", "house", "number", "num", "no", "unit", "apt",
  "side", "parity", "odd", "even", "left", "right",
]

const address_words = range_start_words + range_end_words + other_address_words

// Splits a heading such as "FromAddr2" or "from_addr_2" into its words and numbers, in lower case.
fn words_of(heading: Str) -> List<Text> {
  var spaced = "", previous: Char = ' '
  for char in heading.chars {
    starts_word = (unicode.is_lower(previous) and unicode.is_upper(char))
      or unicode.is_digit(previous) != unicode.is_digit(char)
    if starts_word { spaced.push(' ') }
    spaced.push_char(if unicode.is_letter(char) or unicode.is_digit(char) { char } else { ' ' })
    previous = char
  }

  unicode.words(spaced).map(word => unicode.lower(word))
}

// A column is part of the address if its heading is made only of words that describe addresses.
fn guess_role(heading: Str) -> Role {
  if heading.is_empty() { return :ignored }

  words = words_of(heading).filter(word => not word.chars.all(char => unicode.is_digit(char)))
  is_address = not words.is_empty() and words.all(word => address_words.has(word))

  // "House number" is part of an address, but "House" or "St House" alone is the state house.
  if is_address and words != ["house"] and words != ["st", "house"] { :address } else { :kind }
}

pub fn Choice.is_for(self, heading: Str) -> Bool { is_same_heading(@heading, heading) }

pub fn role_of(heading: Str, choices: [Choice]) -> Role {
  choices.first_where(choice => choice.is_for(heading))?.role else guess_role(heading)
}

// Whether two columns hold the low and high ends of one range, as "From left" and "To left" do.
pub fn are_range(first: Str, second: Str) -> Bool {
  (low, high) = (words_of(first), words_of(second))
  if low.size != high.size { return false }

  differing = List<Size>.filled_by(low.size, at => at).filter(at => low[at] != high[at])
  differing is [at] and range_start_words.has(low[at]) and range_end_words.has(high[at])
}

test "the usual address headings are recognized" {
  heading = each("street", "Street Name", "FromAddr", "HIGH_NUM", "Odd/Even", "House number", "ID")
  expect guess_role(heading) == :address
}

test "any other heading is a kind of district" {
  heading = each("Ward", "High school", "House", "Precinct ID", "ZIP", "2024", "選挙区")
  expect guess_role(heading) == :kind
}

test "of the headings made of address words, just the state house's are kinds, however written" {
  gap = each(" ", "_", "-", ". ", "")
  words = address_words.map(word => word[..1].upper_ascii() + word[1..])
  var headings = copy words
  for first in words {
    for second in words { headings.push("{first}{gap}{second}") }
    headings.append(["{first}{gap}St{gap}House", "St{gap}House{gap}{first}"])
  }

  kinds = headings.filter(heading => guess_role(heading) == :kind)
  expect kinds.sorted() == ["House", "St{gap}House"]
  for kind in kinds {
    expect guess_role(kind.upper_ascii()) == :kind and guess_role(kind.lower_ascii()) == :kind
  }
}

expect guess_role("") == :ignored and guess_role("Address2") == :address
expect are_range("FromAddr", "ToAddr") and not are_range("To", "From")

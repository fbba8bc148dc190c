import tasks

test "districts are numbered as they appear, and segments keep their addresses and rows" {
  found = parse("Street,From,To,Ward\nOak St,1,99,B\n\n,,,\n\"Elm, Old\",,98,A\n,,,B\n")
  expect found.kinds == [Kind { name: "Ward", districts: ["B", "A"], district_of: [0, 1, 0] }]
  expect found.address_columns == ["Street", "From", "To"]
  expect found.segments.map(segment => segment.label())
    == ["Oak St 1–99 (row 2)", "Elm, Old 98 (row 5)", "row 6"]
}

test "a blank is never a district" {
  blank = each("", " ", "\t", "\u{a0}", "\"\"")
  ward = parse("Street,Ward\nOak,{blank}\nElm,1\nAsh,{blank}\n").kinds[0]
  expect ward.districts == ["1"]
  expect ward.blanks() == [0, 2]
}

test "a kind that is blank throughout is set aside" {
  found = parse("Ward,Fire\n1,\n2, \n")
  expect found.kinds.map(kind => kind.name) == ["Ward"]
  expect found.empty_kinds == ["Fire"]
}

test "names differ by case and leading zeros, but not by padding or how an accent was typed" {
  ward = parse("Ward\n1\n 1 \n01\na\nA\nPe\u{f1}a\nPen\u{303}a\n").kinds[0]
  expect ward.districts == ["1", "01", "a", "A", "Peña"]
}

test "a table that can't be trusted is refused" {
  expect parse("") fails :no_segments
  expect parse("Street,Ward\n") fails :no_segments
  expect parse("Street,Ward\nOak,\n") fails :no_kinds
  expect parse([0xff]) fails :not_utf8
  expect parse("Ward,ward\n1,2\n") fails :repeated_heading("ward")
  expect parse("Ward,Zone\n1,N\n2\n") fails :wrong_cell_count(3, 1, 2)
  expect parse("Ward,Zone\n1,N\n2,N,S\n") fails :wrong_cell_count(3, 3, 2)
  expect parse("Ward,Zone\n1,\"N\n") fails :not_csv(_)
}

test "a damaged table is read or refused, with no panic or hang" (position: u16, new_byte: u8?) {
  var input = copy "Street,From,To,Ward,Zone\r\n\"Oak, Old\",1,9,Peña,\nElm,2,8,B,N\n".bytes
  index = Int(position) % input.size
  if new_byte is some(byte) { input[index] = byte } else { input.truncate(index) }
  _ = tasks.isolated(
    limits: tasks.Limits { cpu: :total(1s), memory: 1 << 28 },
    () => parse(input).kinds.size catch _ { 0 },
  )
}

// Why a table is refused, or none if it isn't.
pub fn refusal(text: Str) -> Text? {
  _ = parse(text) catch problem { return problem.message() }
  none
}

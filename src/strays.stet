// Lists the stray segments of every near miss as CSV, for a spreadsheet.
import printf
import ./exceptions { Fault }
import ./near_misses { NearMiss }
import ./segments { Kind, Table }

const headings = "Near miss,District,Row,Address,Stray in,Main part\n"

// A cell reads as it does in the report, so it has no line breaks. csv.Writer won't do, since it
// also quotes a cell that starts with a byte order mark, as one from joined files can.
fn cell(text: Str) -> Text {
  shown = printf.replace_control_chars(text)
  if shown.has(',') or shown.has('"') { "\"{shown.replace("\"", "\"\"")}\"" } else { shown }
}

fn place(larger: Kind, district: Size?) -> Text {
  if district is some(number) { larger.label(number) } else { "no {larger.name}" }
}

fn main_place(larger: Kind, fault: Fault) -> Text {
  match fault {
    :split(main, _) => place(larger, main.district)
    :unplaced(_) => ""
  }
}

pub fn write(input: Table, misses: [NearMiss]) -> Text {
  var list: Text = headings
  for at, miss in misses {
    mark = if miss.is_drawn() { "{at + 1}" } else { "Implied" }
    larger = input.kinds[miss.larger_kind]
    for exception in miss.exceptions {
      district = cell(input.kinds[miss.smaller_kind].label(exception.district))
      main_part = cell(main_place(larger, exception.fault))
      for stray in exception.strays() {
        segment = input.segments[stray]
        stray_in = cell(place(larger, larger.district_of[stray]))
        list.add("{mark},{district},{segment.row},{cell(segment.address)},{stray_in},{main_part}\n")
      }
    }
  }

  list
}

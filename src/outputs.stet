// Guards and writes the two outputs, which are the picture or report, and the list of strays.
// Neither may be the table's file or hold a copy of it, and they may not go to the same place.
import io
import ./source { Source, holds_table, is_source }

pub table Role | option: Str | description: Str {
  findings     | "--out"     | "the output"
  list         | "--strays"  | "the list of strays"
}

// `path` is none for standard output.
pub data Output { role: Role, path: Path? }

// Why a run is refused before it writes anything.
pub type Clash = table_file(Role) | table_copy(Role) | same_place | both_printed

pub fn Clash.message(self) -> Text {
  match self {
    :table_file(role) => "{role.option} is the table itself"
    :table_copy(role) => "{role.option} is the table itself, or a copy of it"
    :same_place => "--strays goes to the same place as the picture or report"
    :both_printed => "--strays - prints the list, so the picture or report needs --out"
  }
}

pub data Unwritten { role: Role, reason: Text }

pub fn Unwritten.message(self) -> Text { "couldn't write {@role.description}: {@reason}" }

pub fn Output.check_is_not_file(self, source: Source) {
  if is_source(source.path, source.redirected, @path) { fail Clash.table_file(@role) }
}

fn Output.check_is_not_copy(self, bytes: [u8]) {
  if holds_table(@path, bytes) { fail Clash.table_copy(@role) }
}

// Whether two outputs lead to one file or pipe, where none is standard output. A terminal or
// /dev/null keeps neither, so it can be shared.
fn are_one_output(first: Path?, second: Path?) -> Bool {
  a: Path = first else "/dev/stdout"
  b: Path = second else "/dev/stdout"
  match (io.stat(a), io.stat(b)) {
    (some(x), some(y)) => x.is_same_file(y) and x.kind != :char_device
    // A path that can't be followed can't be saved to either, and is reported then.
    (none, none) => (io.is_within(a, b) and io.is_within(b, a)) catch _ { false }
    else => false
  }
}

type ListPlan =
  | unwanted
  | checked(Output)
  | unwritable(Unwritten)  // it couldn't be checked, which mustn't stop the picture or report

// The outputs, once they've been checked.
pub type Plan { out: Output, list: ListPlan }

// Fails with a Clash if an output would spoil something. The caller has already checked that `out`
// isn't the table's file.
pub fn check(out: Output, wanted_list: Output?, source: Source, bytes: [u8]) -> Plan {
  out.check_is_not_copy(bytes) catch io.Error(error) {
    fail Unwritten { role: out.role, reason: "{error}" }
  }

  list = wanted_list else return Plan { out, list: :unwanted }
  {
    list.check_is_not_file(source)
    list.check_is_not_copy(bytes)
    if are_one_output(out.path, list.path) { fail Clash.same_place }
  } catch io.Error(error) {
    return Plan { out, list: :unwritable(Unwritten { role: list.role, reason: "{error}" }) }
  }

  Plan { out, list: :checked(list) }
}

fn Output.write(self, text: Str) {
  io.save_or_print(@path, add => add(text)) catch error {
    fail Unwritten { role: @role, reason: "{error}" }
  }
}

fn Plan.write_list(self, make_list: fn() -> Text) {
  list = match @list {
    :unwanted => return
    :unwritable(unwritten) => fail unwritten
    :checked(checked) => checked
  }

  // A link may only lead to the picture or report now that it has been saved.
  is_shared = are_one_output(@out.path, list.path) catch error {
    fail Unwritten { role: list.role, reason: "{error}" }
  }

  if is_shared {
    fail Unwritten { role: list.role, reason: Clash.same_place.message() }
  }

  list.write(make_list())
}

// Tries each output even if the other fails, and returns whether both were written.
pub fn Plan.write(self, findings: Str, make_list: fn() -> Text, report: fn(Unwritten)) -> Bool {
  // What's printed goes last, since a reader that stops early ends the program.
  order: [Role; 2] = if @out.path is none { [:list, :findings] } else { [:findings, :list] }
  var is_all_written = true
  for role in order {
    {
      match role {
        :findings => @out.write(findings)
        :list => @write_list(make_list)
      }
    } catch unwritten {
      report(unwritten)
      is_all_written = false
    }
  }

  is_all_written
}

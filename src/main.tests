// These tests run the real main on a simulated machine. Those in command/ do too, with a file for
// each subject, and share the tables and the helper that are here.
import server/scenarios { CommandResult, read_file, run_command }

pub const town = """
  Street,From,To,Precinct,Ward,Council,School,Fire
  Oak St,1,99,P1,W1,A,North,
  Oak St,101,199,P1,W1,A,North,
  Elm St,1,99,P2,W1,A,South,
  Elm St,101,199,P2,,A,South,
  Ash St,1,99,P3,W2,B,South,
  Ash St,101,199,P3,W2,B,South,
  Ash St,201,299,P3,W2,B,North,
  Fir St,1,99,P4,W2,B,North,
  Fir St,101,199,P4,W2,B,North,
  """

pub const two_cities = """
  Street,Precinct,Ward,City,County
  Ash,101,1,Avon,M
  Bay,101,1,Avon,M
  Cedar,102,1,Avon,M
  Dell,102,1,Avon,M
  Elm,103,2,Avon,M
  Fir,103,2,Avon,M
  Gum,104,1,Bexley,M
  Hill,104,1,Bexley,M
  Ivy,105,2,Bexley,M
  Jay,105,2,Bexley,M
  Key,106,,,M
  Lime,106,,,M
  """

// Precinct 3 is mostly outside the cities, and has some of each.
pub const rural_precinct = """
  Street,Precinct,City
  Ash,1,Avon
  Bay,1,Avon
  Cedar,1,Avon
  Dell,2,Bexley
  Elm,2,Bexley
  Fir,2,Bexley
  Gum,3,Avon
  Hill,3,
  Ivy,3,Bexley
  Jay,3,
  Key,3,Bexley
  Lime,3,
  Moss,4,
  Nut,4,
  """

pub const list_headings = "Near miss,District,Row,Address,Stray in,Main part\n"

pub const one_stray = """
  Street,Precinct,Ward
  Alder St,101,1
  Birch St,101,1
  Cedar St,101,2
  Dock St,102,1
  Elm St,102,1
  Fir St,103,2
  Gale St,103,2
  Hill St,104,2
  Ivy St,104,2
  """

pub const one_stray_list = list_headings + "1,Precinct 101,4,Cedar St,Ward 2,Ward 1\n"

// Runs a scene on a machine that has the tool, and a table in t.csv.
pub fn with_tool(saved: Str = town, scene: fn()) {
  scenarios.run(main, autostart: false, files: [("t.csv", saved)], scene)
}

test "the report lists everything that was found" with scenarios {
  expected = """
    Address columns
      Street
      From
      To

    Kinds of district
      Precinct: 4 districts
      Ward: 2 districts
      Council: 2 districts
      School: 2 districts

    Equivalent kinds
      Ward = Council

    Solid links
      Precinct nests in Ward = Council

    Near misses
      1. Precinct almost nests in School. 1 of 4 districts doesn't fit, by 1 segment.
        Precinct P3 is split
          2 segments in School South
          1 segment in School North
            Ash St 201–299 (row 8)

    Blank assignments
      Fire is blank on every segment, and is left out
      Ward is blank on 1 segment
        Elm St 101–199 (row 5)

    """
  with_tool(() => {
    expect run_command("t.csv --text") == CommandResult { stdout: expected }
    expect run_command("- --text", input: town) == CommandResult { stdout: expected }
  })
}

test "the picture is printed or saved, with a warning about blanks" with scenarios {
  warnings = """
    nest: Fire is blank on every segment, and is left out
    nest: Ward is blank on 1 segment

    """
  with_tool(() => {
    printed = run_command("t.csv")
    expect printed.exit_code == 0 and printed.stdout.starts_with("<svg ")
    expect printed.stdout.contains(">Ward is blank on 1 segment<")
    expect run_command("t.csv -o town.svg") == CommandResult { stderr: warnings }
    expect read_file("town.svg") == printed.stdout
    expect run_command("t.csv -o missing/town.svg").exit_code == 3
  })
}

test "the tolerance is a percentage" with scenarios {
  with_tool(() => {
    expect run_command("t.csv --text --tolerance 0").stdout.contains("Near misses\n  none\n")
    expect run_command("t.csv --text --tolerance 44.5").stdout.contains("Implied: Precinct almost")
    expect run_command("t.csv --text --tolerance 101").exit_code == 2
  })
}

test "a name can't send escape codes to the terminal" with scenarios {
  with_tool(() => {
    expect run_command("- --text", input: "Ward\u{1b}[2J\n1\n").stdout.contains("Ward\u{fffd}[2J")
  })
}

test "a bad table exits with 1, and a bad command line with 2" with scenarios {
  with_tool(() => {
    expect run_command("-", input: "Ward,Zone\n1,N\n2\n") == CommandResult {
      exit_code: 1,
      stderr: "nest: row 3 has 1 cell, but the row of headings has 2\n",
    }

    expect run_command("x")
      == CommandResult { exit_code: 2, stderr: "nest: \"x\": no such file or folder\n" }
    expect run_command("").exit_code == 2
    expect run_command("--help").stdout.contains("usage")
  })
}

test "a split that a blank hides from the solid links is reported with no tolerance"
    with scenarios {
  input = """
    Street,Precinct,Ward,Council
    Ash,1,A,X
    Bay,1,,Y
    Cedar,2,A,X
    Dell,3,B,Y
    Elm,4,C,Y
    """
  expected = """
    Address columns
      Street

    Kinds of district
      Precinct: 4 districts
      Ward: 3 districts
      Council: 2 districts

    Equivalent kinds
      none

    Solid links
      Precinct nests in Ward
      Ward nests in Council

    Near misses
      1. Precinct doesn't nest in Council. 1 of 4 districts doesn't fit, by 1 segment. Blanks hide this from the solid links.
        Precinct 1 is split
          1 segment in Council X
          1 segment in Council Y
            Bay (row 3)

    Blank assignments
      Ward is blank on 1 segment
        Bay (row 3)

    """
  with_tool(saved: input, () => {
    expect run_command("t.csv --text --tolerance 0") == CommandResult { stdout: expected }
  })
}

const readme: Str = embed "../README.md"
const readme_table: Str = embed "../examples/town.csv"

fn is_shown_in_readme(text: Str) -> Bool {
  shown = text.lines().map(line => if line.is_empty() { "\n" } else { "    {line}\n" }).join("")
  not text.is_empty() and readme.contains("\n\n{shown}\n")
}

test "README.md's first example runs as shown, and its correction gives a solid link"
    with scenarios {
  expect is_shown_in_readme(readme_table)
  with_tool(saved: readme_table, () => {
    expect is_shown_in_readme(run_command("t.csv --text").stdout)
    expect is_shown_in_readme(run_command("t.csv -o p.svg --strays -").stdout)

    corrected = readme_table.replace("Cedar St,101,1,Brook", "Cedar St,101,1,Adams")
    expect run_command("- --text", input: corrected).stdout
      .contains("  Precinct nests in School zone\n\nNear misses\n  none\n")
  })
}

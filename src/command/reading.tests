// How the command reads a table: its separator, its headings, joined files and addresses.
import server/scenarios { CommandResult, run_command }
import ../main { list_headings, with_tool }

// Runs the tool on a table, and expects just this line in its list of strays.
fn expect_one_stray(input: Str, line: Str) {
  with_tool(saved: input, () => {
    result = run_command("t.csv -o p.svg --strays -")
    expect (result.exit_code, result.stdout) == (0, "{list_headings}{line}\n")
  })
}

test "commas in the headings don't split a table that has semicolons" with scenarios {
  input = """
    Street, side;Precinct, 2022;Ward, 2022
    Ash, odd;Avon, 1;Avon, North
    Bay, odd;Avon, 2;Avon, North
    Elm, even;Avon, 3;Avon, South
    Fir, even;Avon, 4;Avon, South
    """
  expected = """
    Address columns
      Street, side

    Kinds of district
      Precinct, 2022: 4 districts
      Ward, 2022: 2 districts

    Equivalent kinds
      none

    Solid links
      Precinct, 2022 nests in Ward, 2022

    Near misses
      none

    Blank assignments
      none

    """
  with_tool(saved: input, () => {
    expect run_command("t.csv --text") == CommandResult { stdout: expected }

    two_kinds = "Precinct, 2022;Ward, 2022\nAvon, 1;Avon, North\nAvon, 2;Avon, North\n"
    expect run_command("- --text", input: two_kinds).stdout
      .contains("Solid links\n  Precinct, 2022 nests in Ward, 2022\n\n")
  })
}

test "a first line of whitespace doesn't hide a table's bars" with scenarios {
  input = """
    Street|Precinct|Ward, 2022
    Ash|101|1
    Bay|101|1
    Oak|101|2
    Elm|102|2
    Fir|102|2
    Gum|103|1
    Ivy|103|1
    """
  expect_one_stray(" \n{input}", `1,Precinct 101,5,Oak,"Ward, 2022 2","Ward, 2022 1"`)
}

test "a repeated row of headings is left out, and the other rows keep their numbers"
    with scenarios {
  input = """
    Street,Precinct,Ward,County
    Ash,1,A,M
    Bay,2,A,M
    \u{feff}Street,PRECINCT,Ward,County
    Elm,3,B,M
    Fir,4,B,M
    Gum,,B,M
    """
  expected = """
    Address columns
      Street

    Kinds of district
      Precinct: 4 districts
      Ward: 2 districts
      County: 1 district

    Equivalent kinds
      none

    Solid links
      Precinct nests in Ward
      Ward nests in County

    Near misses
      none

    Blank assignments
      Precinct is blank on 1 segment
        Gum (row 7)

    """
  warning = "nest: row 4 repeats the headings, and is left out\n"
  with_tool(() => {
    expect run_command("- --text", input: input)
      == CommandResult { stdout: expected, stderr: warning }
    expect run_command("- -o town.svg", input: input)
      == CommandResult { stderr: warning + "nest: Precinct is blank on 1 segment\n" }
  })
}

test "joining files that begin with a byte order mark and an empty row adds no segment"
    with scenarios {
  files = [
    "\u{feff},,\nPrecinct,Street,Ward\n101,Ash,1\n101,Bay,1\n",
    "\u{feff},,\nPrecinct,Street,Ward\n102,Elm,2\n102,Fir,2\n",
    "\u{feff}\r\nPrecinct,Street,Ward\r\n103,Gum,1\r\n103,Ivy,1\r\n101,Oak,2\r\n",
  ]
  expect_one_stray(files[0] + files[1] + files[2], "1,Precinct 101,13,Oak,Ward 2,Ward 1")
}

test "files with byte order marks, quotes and tabs can be joined, even with no segments"
    with scenarios {
  headings = "\"Street\"\t\"Precinct\"\t\"Ward\"\r\n"
  files = [
    "\u{feff}{headings}",
    "\u{feff}\"\"\t\"\"\t\"\"\r\n{headings}Ash\t1\t3\r\nBay\t1\t3\r\n",
    "\u{feff}{headings}Oak\t1\tWard 3\r\nElm\t2\t4\r\nFir\t3\t4\r\nGum\t4\t3\r\n",
  ]
  with_tool(saved: files.join(""), () => {
    expect run_command("t.csv -o p.svg --strays -") == CommandResult {
      stdout: list_headings + `1,Precinct 1,7,Oak,"Ward ""Ward 3""","Ward ""3"""` + "\n",
      stderr: "nest: row 3 repeats the headings, and is left out\n"
        + "nest: row 6 repeats the headings, and is left out\n",
    }
  })
}

test "a joined file whose columns are in a different order is refused" with scenarios {
  input = """
    Street,Precinct,Ward
    Ash,1,N
    Bay,2,N
    Elm,3,S
    Street,Ward,Precinct
    Fir,S,3
    Gum,S,4
    """
  with_tool(saved: input, () => {
    expect run_command("t.csv --text") == CommandResult {
      exit_code: 1,
      stderr: "nest: row 5 has the headings in a different order\n",
    }
  })
}

test "headings in a different order are refused however they're written" with scenarios {
  input = """
    Street;Precinct;School zone;Note
    Ash;1;N;x
    Street;Precinct;School zone;Note
    Bay;2;N;y
    ;;;
    \u{feff}"PRECINCT";"Note";"SchoolZone";"Street"
    3;z;S;Elm
    """
  with_tool(saved: input, () => {
    expect run_command("t.csv --text --ignore Note") == CommandResult {
      exit_code: 1,
      stderr: "nest: row 6 has the headings in a different order\n",
    }
  })
}

test "a wrapped heading reads as one line, and options name it as it looks" with scenarios {
  input = """
    Street,"School \r
    zone",City,Water\u{a0}board\r
    Ash,1,Avon,W\r
    Bay,2,Avon,W\r
    Elm,1,Corry,W\r
    Fir,2,Corry,W\r

    """
  expected = """
    Address columns
      Street

    Kinds of district
      School zone: 4 districts, per City
      City: 2 districts

    Equivalent kinds
      none

    Solid links
      School zone nests in City

    Near misses
      none

    Blank assignments
      none

    """
  with_tool(saved: input, () => {
    expect run_command(`t.csv --text --per "School zone=City" --ignore "Water board"`)
      == CommandResult { stdout: expected }
  })
}

// Oak strays, and Bay's zone is blank. A street and a zone have a line break of their own.
fn table_with_headings(street: Str, zone: Str, fire: Str) -> Text {
  """
    "{street}",Precinct,"{zone}","{fire}"
    Ash,1,N,
    Bay,1,,
    Elm,1,N,
    "Oak\nSt",1,"S\nE",
    Fir,2,"S\nE",
    Gum,2,"S\nE",
    """
}

test "however its headings are wrapped, a table gives the same output" with scenarios {
  line_break = each("\n", "\r\n", "\r", "\u{b}", "\u{c}", "\u{85}", "\u{2028}", "\u{2029}", "\n \n")
  (before, after) = each(("", ""), (" ", "\t"), ("\u{a0} ", "  "))
  gap = before + line_break + after
  plain = table_with_headings("Street name", "High school zone", "Fire board")
  wrapped =
    table_with_headings("Street{gap}name", "High{gap}school{gap}zone{gap}", "{gap}Fire{gap}board")
  with_tool(() => {
    for options in [
      "",
      " --text",
      " -o p.svg --strays -",
      " --text --per Precinct=highschoolzone",
    ] {
      expect run_command("-{options}", input: wrapped) == run_command("-{options}", input: plain)
    }

    expect run_command("- -o p.svg --strays -", input: wrapped).stdout
      == list_headings
        + "1,Precinct 1,5,Oak\u{fffd}St,High school zone S\u{fffd}E,High school zone N\n"
        + "2,High school zone S\u{fffd}E,5,Oak\u{fffd}St,Precinct 1,Precinct 2\n"
  })
}

// Ways to write one heading, which differ only in case, spacing and invisible characters.
const zone_spellings: List<Text> = [
  "School zone",
  "SCHOOLZONE",
  " school  zone",
  "School\u{a0}zone",
  "School\r\nzone",
  "School\tzone",
  "\u{200b}Sch\u{ad}ool zone\u{1a}",
]

test "every option takes any spelling that repeats a heading, and two such are refused"
    with scenarios {
  (heading, typed) = (zone_spellings[each(0..7)], zone_spellings[each(0..7)])
  input = "Ward,\"{heading}\"\n1,N\nWard,\"{typed}\"\n2,N\n"
  with_tool(() => {
    for option in [
      "--kind '_'", "--address '_'", "--ignore '_'", "--per '_=Ward'", "--per 'Ward=_'",
    ] {
      result = run_command("- --text {option.replace("_", typed)}", input: input)
      expect result.stderr == "nest: row 3 repeats the headings, and is left out\n"
      expect result == run_command("- --text {option.replace("_", heading)}", input: input)
    }

    expect run_command("- --kind '{heading}' --ignore '{typed}'", input: input).stderr
      .contains("was given to more than one of")

    both = run_command("-", input: "\"{heading}\",\"{typed}\"\n1,2\n")
    expect both.exit_code == 1 and both.stderr.starts_with("nest: two columns have the heading")
  })
}

test "options overrule the guess at what a column is for" with scenarios {
  with_tool(() => {
    input = "Calle,High,Notes\nRoble,North,new\n"
    report = run_command("- --text --address calle --kind High --ignore NOTES", input: input).stdout
    expect report.starts_with(
      "Address columns\n  Calle\n\nKinds of district\n  High: 1 district\n\n"
    )
    expect run_command("t.csv --ignore Wards")
      == CommandResult { exit_code: 1, stderr: "nest: no column has the heading \"Wards\"\n" }
    expect run_command("t.csv --kind Ward --ignore ward").stderr.contains("more than one of")
  })
}

test "ST_HOUSE is the state house, and no part of the address" with scenarios {
  input = """
    Street,Precinct,ST_HOUSE,ST_SENATE
    Ash,1,41,14
    Bay,2,41,14
    Elm,3,42,14
    """
  expected = """
    Address columns
      Street

    Kinds of district
      Precinct: 3 districts
      ST_HOUSE: 2 districts
      ST_SENATE: 1 district

    Equivalent kinds
      none

    Solid links
      Precinct nests in ST_HOUSE
      ST_HOUSE nests in ST_SENATE

    Near misses
      none

    Blank assignments
      none

    """
  with_tool(() => {
    expect run_command("- --text", input: input) == CommandResult { stdout: expected }
  })
}

test "a title above the headings doesn't lose the other columns in silence" with scenarios {
  with_tool(() => {
    input = "Street index,,\nStreet,Precinct,Ward\nOak St,1,A\nElm St,2,A\n"
    expect run_command("- -o town.svg", input: input) == CommandResult {
      stderr: "nest: column 2 has no heading, and is left out\n"
        + "nest: column 3 has no heading, and is left out\n",
    }
  })
}

test "a column with anything in it is named in the output or warned of" with scenarios {
  heading = each("", " ", "Zone", "Side")
  cells = each(("", ""), (" ", ""), ("N", ""), ("", "N"), ("N", "S"))
  options = each("", " --text")
  with_tool(() => {
    result = run_command("-{options}", input: "Ward,{heading}\n1,{cells.0}\n2,{cells.1}\n")
    is_named = not heading.is_blank() and result.stdout.contains(heading)
    is_unused = heading.is_blank() and cells.0.is_blank() and cells.1.is_blank()
    expect result.exit_code == 0
    expect result.stderr.contains("column 2") == not (is_named or is_unused)
  })
}

test "a column with no heading can be ignored on purpose" with scenarios {
  with_tool(() => {
    expect run_command("- -o town.svg --ignore=", input: ",Ward\n0,A\n1,B\n") == CommandResult {}
  })
}

test "columns can be chosen, have no heading and be blank, all in one table" with scenarios {
  input = """
    Calle,,High,Precinct,Fire
    Roble,x,North,1,
    Olmo,,North,2,
    Pino,,South,3,
    """
  expected = """
    Address columns
      Calle

    Kinds of district
      High: 2 districts
      Precinct: 3 districts

    Equivalent kinds
      none

    Solid links
      Precinct nests in High

    Near misses
      none

    Blank assignments
      Fire is blank on every segment, and is left out

    """
  with_tool(saved: input, () => {
    expect run_command("t.csv --text --address calle --kind High") == CommandResult {
      stdout: expected,
      stderr: "nest: column 2 has no heading, and is left out\n",
    }
  })
}

// A table whose segments all have these address cells after their street, and where Oak strays.
fn table_with_address(headings: Str, cells: Str) -> Text {
  """
    Street,{headings},Precinct,Ward
    Ash,{cells},101,1
    Bay,{cells},101,1
    Oak,{cells},101,2
    Elm,{cells},102,2
    Fir,{cells},102,2
    Gum,{cells},103,1
    Ivy,{cells},103,1
    """
}

test "numbers that aren't the ends of one range get no dash" with scenarios {
  input = table_with_address("From left,From right,To left,To right", "101,102,199,198")
  expect_one_stray(input, "1,Precinct 101,4,Oak 101 102 199 198,Ward 2,Ward 1")
}

test "each range keeps its dash, and the number before it gets none" with scenarios {
  input = table_with_address(
    "Segment ID,Low end,High end,FromRight,ToRight,Odd|Even",
    "17,101,199,102,198,both",
  )
  expect_one_stray(input, "1,Precinct 101,4,Oak 17 101–199 102–198 both,Ward 2,Ward 1")
}

// What the command saves, what it refuses to overwrite, and what it does if it can't write.
import server/scenarios {
  CommandResult, check_all_or_nothing, read_file, run_command, start_command, write_file,
}
import ../main { list_headings, one_stray, one_stray_list, town, with_tool }

test "the table is never overwritten" with scenarios {
  with_tool(() => {
    expect run_command("t.csv -o ./t.csv")
      == CommandResult { exit_code: 2, stderr: "nest: --out is the table itself\n" }
    expect read_file("t.csv") == town
  })
}

test "a table that is piped in is never overwritten" with scenarios {
  with_tool(() => {
    expect run_command("- -o t.csv", input: town) == CommandResult {
      exit_code: 2,
      stderr: "nest: --out is the table itself, or a copy of it\n",
    }

    expect read_file("t.csv") == town
  })
}

test "the list never overwrites the table" with scenarios {
  (source, message) = each(("t.csv", "itself"), ("-", "itself, or a copy of it"))
  with_tool(saved: one_stray, () => {
    expect run_command("{source} -o p.svg --strays ./t.csv", input: one_stray)
      == CommandResult { exit_code: 2, stderr: "nest: --strays is the table {message}\n" }
    expect read_file("t.csv") == one_stray and read_file("p.svg") is none
  })
}

test "--out is refused before a bad table is, and --strays after" with scenarios {
  input = "Street,Precinct,Ward\nAsh,1,N\nBay,2\n"
  (option, exit_code, message) = each(
    ("-o", 2, "--out is the table itself"),
    ("--strays", 1, "row 3 has 2 cells, but the row of headings has 3"),
  )
  with_tool(saved: input, () => {
    expect run_command("t.csv {option} t.csv")
      == CommandResult { exit_code, stderr: "nest: {message}\n" }
    expect read_file("t.csv") == input
  })
}

test "if both outputs would overwrite the table, --out is the one that's named" with scenarios {
  input = "Street,Precinct,Ward\nAsh,1,N\nBay,2,N\nElm,3,S\n"
  with_tool(saved: input, () => {
    expect run_command("- -o t.csv --strays t.csv", input: input) == CommandResult {
      exit_code: 2,
      stderr: "nest: --out is the table itself, or a copy of it\n",
    }

    expect read_file("t.csv") == input
  })
}

test "printing the list needs --out" with scenarios {
  mode = each("", " --text")
  with_tool(saved: one_stray, () => {
    expect run_command("t.csv{mode} --strays -") == CommandResult {
      exit_code: 2,
      stderr: "nest: --strays - prints the list, so the picture or report needs --out\n",
    }
  })
}

test "the list never takes the place of the picture, old or new" with scenarios {
  name = each("p.svg", "./p.svg")
  earlier: Text? = each(none, "an earlier picture")
  with_tool(saved: one_stray, () => {
    if earlier is some(text) { write_file("p.svg", text) }
    expect run_command("t.csv -o p.svg --strays {name}") == CommandResult {
      exit_code: 2,
      stderr: "nest: --strays goes to the same place as the picture or report\n",
    }

    expect read_file("p.svg") == earlier
  })
}

test "a run that exits with 1 or 2 saves nothing" with scenarios {
  (options, exit_code) = each(
    ("t.csv -o p.svg --ignore Wards", 1),
    ("t.csv -o p.svg --tolerance 101", 2),
    ("missing.csv -o p.svg", 2),
    ("t.csv -o t.csv", 2),
    ("- -o t.csv", 2),
  )
  with_tool(saved: one_stray, () => {
    write_file("s.csv", list_headings)
    expect run_command("{options} --strays s.csv", input: one_stray).exit_code == exit_code
    expect read_file("s.csv") == list_headings and read_file("p.svg") is none
  })
}

test "any other file is replaced, even one of the table's size" with scenarios {
  source = each("t.csv", "-")
  with_tool(() => {
    write_file("town.txt", town.replace("Fir St", "Fig St"))
    expect run_command("{source} --text -o town.txt", input: town) == CommandResult {}
    expect read_file("town.txt") == run_command("t.csv --text").stdout
  })
}

test "an earlier list is replaced" with scenarios {
  expected = """
    Address columns
      Street

    Kinds of district
      Precinct: 4 districts
      Ward: 2 districts

    Equivalent kinds
      none

    Solid links
      none

    Near misses
      1. Precinct almost nests in Ward. 1 of 4 districts doesn't fit, by 1 segment.
        Precinct 101 is split
          2 segments in Ward 1
          1 segment in Ward 2
            Cedar St (row 4)

    Blank assignments
      none

    """
  with_tool(saved: one_stray, () => {
    write_file("strays.csv", list_headings + "1,Precinct 104,9,Hill St,Ward 1,Ward 2\n")
    expect run_command("t.csv --text --strays strays.csv") == CommandResult { stdout: expected }
    expect read_file("strays.csv") == one_stray_list
  })
}

test "if one output can't be written, the other still is, and the exit code is 3" with scenarios {
  with_tool(saved: one_stray, () => {
    usual = run_command("t.csv").stdout
    stderr =
      "nest: couldn't write the list of strays: \"missing/strays.csv\": no such file or folder\n"
    expect run_command("t.csv -o p.svg --strays missing/strays.csv")
      == CommandResult { exit_code: 3, stderr }
    expect read_file("p.svg") == usual
    expect run_command("t.csv --strays missing/strays.csv")
      == CommandResult { exit_code: 3, stdout: usual, stderr }
    expect run_command("t.csv -o missing/p.svg --strays s.csv").exit_code == 3
    expect read_file("s.csv") == one_stray_list
  })
}

test "whatever fails, the output is saved whole or not at all" with scenarios {
  with_tool(() => check_all_or_nothing("t.csv --text -o town.txt"))
}

test "whatever fails, the list is saved whole or not at all" with scenarios {
  with_tool(saved: one_stray, () => {
    write_file("s.csv", list_headings)
    check_all_or_nothing("t.csv --text --strays s.csv")
  })
}

test "a reader that goes away ends the tool with 141" with scenarios {
  with_tool(() => {
    process = start_command("t.csv")
    process.close_output()
    expect process.wait_for_exit(1m) == 141
  })
}

test "a reader that goes away loses no file" with scenarios {
  options = each("--strays saved", "-o saved --strays -")
  with_tool(saved: one_stray, () => {
    process = start_command("t.csv {options}")
    process.close_output()
    expect process.wait_for_exit(1m) == 141 and read_file("saved") is not none
  })
}

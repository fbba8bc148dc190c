// What --strays puts in the list.
import server/scenarios { CommandResult, read_file, run_command }
import ../main { list_headings, one_stray, one_stray_list, rural_precinct, with_tool }

test "the list is printed or saved, and the picture or report is as usual" with scenarios {
  mode = each("", " --text")
  with_tool(saved: one_stray, () => {
    usual = run_command("t.csv{mode}")
    expect run_command("t.csv{mode} --strays a.csv") == usual
    expect run_command("t.csv{mode} -o p.svg --strays -")
      == CommandResult { stdout: one_stray_list }
    expect run_command("t.csv{mode} -o q.svg --strays b.csv") == CommandResult {}
    expect read_file("a.csv") == one_stray_list and read_file("b.csv") == one_stray_list
    expect read_file("p.svg") == usual.stdout and read_file("q.svg") == usual.stdout
  })
}

test "with no strays, the list has only its headings" with scenarios {
  input = """
    Street,Precinct,Ward
    Alder St,101,1
    Birch St,102,1
    Cedar St,103,2
    Dock St,104,2
    """
  expected = list_headings
  with_tool(saved: input, () => {
    result = run_command("t.csv -o p.svg --strays -")
    expect result.exit_code == 0 and result.stdout == expected
  })
}

test "the list quotes commas and quotes, and gives no main part to a district that has none"
    with scenarios {
  input = """
    Street,From,To,Precinct,School zone
    Alder St,1,99,101,"Adams, East"
    Alder St,101,199,101,"Adams, East"
    "Birch ""Old"" Rd",2,98,101,Brook
    Cedar St,1,99,102,"Adams, East"
    Cedar St,101,199,102,"Adams, East"
    Dock St,1,99,103,Brook
    Dock St,101,199,103,Brook
    Elm St,1,99,104,Brook
    Elm St,101,199,104,Brook
    Fir St,1,99,105,
    """
  expected = """
    Near miss,District,Row,Address,Stray in,Main part
    1,Precinct 101,4,"Birch ""Old"" Rd 2–98",School zone Brook,"School zone Adams, East"
    1,Precinct 105,11,Fir St 1–99,no School zone,

    """
  with_tool(saved: input, () => {
    result = run_command("t.csv --tolerance 25 -o p.svg --strays -")
    expect result.exit_code == 0 and result.stdout == expected
  })
}

test "a segment that's listed twice gets two lines, and an implied near miss has no number"
    with scenarios {
  input = """
    Street,Precinct,City,Ward
    Alder St,1,Avon,1
    Birch St,1,Avon,1
    Cedar St,2,Avon,1
    Dock St,2,Avon,1
    Elm St,3,Avon,2
    Fir St,3,Avon,2
    Gale St,4,Bexley,1
    Hill St,4,Bexley,1
    Ivy St,5,Bexley,1
    Jay St,5,Bexley,1
    Kiln Rd,6,,
    Lake Rd,6,,
    Mill Rd,6,Avon,2
    Oak Rd,7,,
    Pond Rd,7,,
    Quay Rd,7,,
    """
  expected = """
    Near miss,District,Row,Address,Stray in,Main part
    1,Precinct 6,14,Mill Rd,Ward 2 of City Avon,no Ward
    Implied,Precinct 6,14,Mill Rd,City Avon,no City

    """
  with_tool(saved: input, () => {
    result = run_command("t.csv --per Ward=City -o p.svg --strays -")
    expect result.exit_code == 0 and result.stdout == expected
  })
}

test "a stray can be outside the larger kind, and have no address" with scenarios {
  input = """
    Precinct,Fire district
    1,North
    1,North
    1,
    2,North
    2,North
    3,South
    3,South
    4,South
    4,South
    4,
    """
  expected = """
    Near miss,District,Row,Address,Stray in,Main part
    1,Precinct 1,4,,no Fire district,Fire district North
    1,Precinct 4,11,,no Fire district,Fire district South

    """
  with_tool(saved: input, () => {
    result = run_command("t.csv --tolerance 25 -o p.svg --strays -")
    expect result.exit_code == 0 and result.stdout == expected
  })
}

test "the list has the report's order where a main part is outside" with scenarios {
  expected = """
    Near miss,District,Row,Address,Stray in,Main part
    1,City Bexley,10,Ivy,Precinct 3,Precinct 2
    1,City Bexley,12,Key,Precinct 3,Precinct 2
    1,City Avon,8,Gum,Precinct 3,Precinct 1
    2,Precinct 3,10,Ivy,City Bexley,no City
    2,Precinct 3,12,Key,City Bexley,no City
    2,Precinct 3,8,Gum,City Avon,no City

    """
  with_tool(saved: rural_precinct, () => {
    expect run_command("t.csv --tolerance 40 -o p.svg --strays -")
      == CommandResult { stdout: expected, stderr: "nest: City is blank on 5 segments\n" }
  })
}

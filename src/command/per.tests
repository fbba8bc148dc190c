// Kinds whose names start again in each district of a parent, as --per says.
import server/scenarios { CommandResult, run_command }
import ../main { two_cities, with_tool }

test "each city has its own wards, and precincts nest in them where there are any" with scenarios {
  expected = """
    Address columns
      Street

    Kinds of district
      Precinct: 6 districts
      Ward: 4 districts, per City, partial
      City: 2 districts, partial
      County: 1 district

    Equivalent kinds
      none

    Solid links
      Precinct nests in County
      Ward nests in City
      City nests in County

    Local links
      Precinct nests in Ward where there is one
      Precinct nests in City where there is one

    Near misses
      none

    Blank assignments
      Ward is blank on 2 segments
        Key (row 12)
        Lime (row 13)
      City is blank on 2 segments
        Key (row 12)
        Lime (row 13)

    """
  with_tool(() => {
    expect run_command("- --text --per Ward=City", input: two_cities)
      == CommandResult { stdout: expected }
  })
}

test "a ward is blank where its town is unknown" with scenarios {
  input = """
    Street,Ward,Town
    Ash,1,Avon
    Bay,1,Avon
    Cedar,1,
    Dell,2,Avon
    Elm,2,Avon
    Fir,1,Bexley
    Gum,1,Bexley
    """
  expected = """
    Address columns
      Street

    Kinds of district
      Ward: 3 districts, per Town
      Town: 2 districts

    Equivalent kinds
      none

    Solid links
      Ward nests in Town

    Near misses
      none

    Blank assignments
      Ward is blank on 1 segment
        Cedar (row 4)
      Town is blank on 1 segment
        Cedar (row 4)

    """
  with_tool(() => {
    expect run_command("- --text --per ward=TOWN", input: input)
      == CommandResult { stdout: expected }
  })
}

test "precincts are named within wards or cities, and a local near miss comes last" with scenarios {
  input = """
    Street,Precinct,Ward,City,School
    Ash,1,1,Avon,N
    Bay,1,1,Avon,N
    Cedar,1,1,Avon,S
    Dell,2,1,Avon,N
    Elm,2,1,Avon,N
    Fir,1,2,Avon,S
    Gum,1,2,Avon,S
    Hill,1,,Corry,E
    Ivy,1,,Corry,E
    Jay,1,,Corry,S
    Key,2,,Corry,E
    Lime,2,,Corry,E
    Moss,1,,,W
    Nut,1,,,W
    Oak,1,,,E
    """
  expected = """
    Address columns
      Street

    Kinds of district
      Precinct: 6 districts, per Ward
      Ward: 2 districts, per City, partial
      City: 2 districts, partial
      School: 4 districts

    Equivalent kinds
      none

    Solid links
      Ward nests in City

    Local links
      Precinct nests in Ward where there is one
      Precinct nests in City where there is one

    Near misses
      1. Precinct almost nests in School. 3 of 6 districts don't fit, by 3 segments.
        Precinct 1 of Ward 1 of City Avon is split
          2 segments in School N
          1 segment in School S
            Cedar (row 4)
        Precinct 1 of City Corry is split
          2 segments in School E
          1 segment in School S
            Jay (row 11)
        Precinct 1 is split
          2 segments in School W
          1 segment in School E
            Oak (row 16)
      2. Ward almost nests in School. 1 of 2 districts doesn't fit, by 1 segment.
        Ward 1 of City Avon is split
          4 segments in School N
          1 segment in School S
            Cedar (row 4)
      3. School almost nests in City where there is one. 2 of 4 districts don't fit, by 2 segments.
        School S is split
          3 segments in City Avon
          1 segment in City Corry
            Jay (row 11)
        School E is split
          4 segments in City Corry
          1 segment with no City
            Oak (row 16)

    Blank assignments
      Ward is blank on 8 segments
        Hill (row 9)
        Ivy (row 10)
        Jay (row 11)
        Key (row 12)
        Lime (row 13)
        Moss (row 14)
        Nut (row 15)
        Oak (row 16)
      City is blank on 3 segments
        Moss (row 14)
        Nut (row 15)
        Oak (row 16)

    """
  with_tool(() => {
    expect run_command("- --text --per Precinct=Ward --per Ward=City --tolerance 20", input: input)
      == CommandResult { stdout: expected }
  })
}

test "a --per with no equals sign exits with 2" with scenarios {
  with_tool(() => {
    result = run_command("- --text --per Ward", input: two_cities)
    expect result.exit_code == 2 and result.stdout == "" and result.stderr.contains("--per")
  })
}

test "a --per that doesn't suit the table exits with 1, and names the column" with scenarios {
  (options, message) = each(
    ("--per Ward=City --per City=Ward", "--per makes \"City\" its own ancestor"),
    ("--per Ward=City --per Ward=County", "--per gives \"Ward\" two different parents"),
    ("--per Ward=City --ignore City", "\"City\" was given to --per, but isn't a kind of district"),
    ("--per Ward=City=County", "no column has the heading \"City=County\""),
    ("--per Ward=", "no column has the heading \"\""),
  )
  with_tool(() => {
    expect run_command("- --text {options}", input: two_cities)
      == CommandResult { exit_code: 1, stderr: "nest: {message}\n" }
  })
}

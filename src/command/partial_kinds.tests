// Kinds that cover only part of the map, and the local links and near misses that lead to them.
import server/scenarios { CommandResult, run_command }
import ../main { rural_precinct, town, two_cities, with_tool }

test "one forgotten cell doesn't make a kind partial, however small the table" with scenarios {
  input = """
    Street,Precinct,Ward
    Ash,1,A
    Bay,1,
    Elm,2,A
    Fir,2,A
    Gum,3,B
    Ivy,3,B
    """
  expected = """
    Address columns
      Street

    Kinds of district
      Precinct: 3 districts
      Ward: 2 districts

    Equivalent kinds
      none

    Solid links
      Precinct nests in Ward

    Near misses
      none

    Blank assignments
      Ward is blank on 1 segment
        Bay (row 3)

    """
  with_tool(() => {
    expect run_command("- --text", input: input) == CommandResult { stdout: expected }
  })
}

// A county, all in one city but for its last two segments.
fn county_with_two_blanks(segment_count: Size) -> Text {
  var text = "Street,City,County\n"
  for n in 1..=segment_count {
    text.add("S{n},{if n <= segment_count - 2 { "Avon" } else { "" }},M\n")
  }

  text
}

test "a kind that's blank on just 5% isn't partial, even with no tolerance" with scenarios {
  input = county_with_two_blanks(40)
  expected = """
    Address columns
      Street

    Kinds of district
      City: 1 district
      County: 1 district

    Equivalent kinds
      City = County

    Solid links
      none

    Near misses
      none

    Blank assignments
      City is blank on 2 segments
        S39 (row 40)
        S40 (row 41)

    """
  with_tool(() => {
    expect run_command("- --text --tolerance 0", input: input) == CommandResult { stdout: expected }
  })
}

test "a kind that's blank on over 5% is partial, even within the tolerance" with scenarios {
  input = county_with_two_blanks(39)
  expected = """
    Address columns
      Street

    Kinds of district
      City: 1 district, partial
      County: 1 district

    Equivalent kinds
      none

    Solid links
      City nests in County

    Near misses
      1. County almost nests in City. 1 of 1 district doesn't fit, by 2 segments.
        County M is split
          37 segments in City Avon
          2 segments with no City
            S38 (row 39)
            S39 (row 40)

    Blank assignments
      City is blank on 2 segments
        S38 (row 39)
        S39 (row 40)

    """
  with_tool(() => {
    expect run_command("- --text --tolerance 10", input: input)
      == CommandResult { stdout: expected }
  })
}

const riverton: Str = embed "../../examples/riverton.csv"

// The example, with a lighting district on its first three segments.
fn riverton_with_lighting() -> Text {
  var text = ""
  for at, line in riverton.lines() {
    text.add("{line},{if at == 0 { "Lighting" } else if at <= 3 { "L1" } else { "" }}\n")
  }

  text
}

test "a county doesn't nest in a lighting district" with scenarios {
  with_tool(() => {
    report = run_command("- --text", input: riverton_with_lighting()).stdout
    expect report.lines().filter(line => line.contains("Lighting") and line.contains(" nest")) == [
      "  Lighting nests in Polling place",
      "  Lighting nests in State house",
      "  Lighting nests in School zone",
      "  Lighting nests in Fire district",
      "  Lighting nests in Water board",
      "  3. Lighting almost nests in Precinct. 1 of 1 district doesn't fit, by 1 segment.",
    ]

    expect not report.contains("\n  4. ")
  })
}

test "a partial kind nests in others, and they don't nest in it" with scenarios {
  input = """
    Street,Precinct,Lighting,County
    Ash,1,L1,M
    Bay,1,,M
    Elm,2,,M
    Fir,2,,M
    """
  expected = """
    Address columns
      Street

    Kinds of district
      Precinct: 2 districts
      Lighting: 1 district, partial
      County: 1 district

    Equivalent kinds
      none

    Solid links
      Precinct nests in County
      Lighting nests in Precinct

    Near misses
      none

    Blank assignments
      Lighting is blank on 3 segments
        Bay (row 3)
        Elm (row 4)
        Fir (row 5)

    """
  with_tool(() => {
    expect run_command("- --text", input: input) == CommandResult { stdout: expected }
  })
}

test "partial kinds that cover the same segments can nest and share a box" with scenarios {
  input = """
    Street,Ward,City,Council,County
    Ash,1,Avon,X,M
    Bay,1,Avon,X,M
    Elm,2,Avon,Y,M
    Fir,2,Avon,Y,M
    Gum,,,,M
    Ivy,,,,M
    """
  expected = """
    Address columns
      Street

    Kinds of district
      Ward: 2 districts, partial
      City: 1 district, partial
      Council: 2 districts, partial
      County: 1 district

    Equivalent kinds
      Ward = Council

    Solid links
      Ward = Council nests in City
      City nests in County

    Near misses
      none

    Blank assignments
      Ward is blank on 2 segments
        Gum (row 6)
        Ivy (row 7)
      City is blank on 2 segments
        Gum (row 6)
        Ivy (row 7)
      Council is blank on 2 segments
        Gum (row 6)
        Ivy (row 7)

    """
  with_tool(() => {
    expect run_command("- --text", input: input) == CommandResult { stdout: expected }
  })
}

test "the segments outside a partial kind come last in a split, however many they are"
    with scenarios {
  input = """
    Street,Ward,City
    S1,A,
    S2,A,
    S3,A,
    S4,A,Avon
    S5,A,Avon
    S6,A,Bexley
    S7,B,Avon
    S8,B,Avon
    S9,B,Avon
    S10,B,Avon
    S11,C,Avon
    S12,C,Avon
    S13,C,Avon
    S14,C,Avon
    S15,D,Bexley
    S16,D,Bexley
    S17,D,Bexley
    S18,D,Bexley
    S19,E,Bexley
    S20,E,Bexley
    S21,E,Bexley
    S22,E,Bexley
    S23,,
    S24,,
    """
  expected = """
    Address columns
      Street

    Kinds of district
      Ward: 5 districts, partial
      City: 2 districts, partial

    Equivalent kinds
      none

    Solid links
      none

    Near misses
      1. Ward almost nests in City. 1 of 5 districts doesn't fit, by 4 segments.
        Ward A is split
          2 segments in City Avon
          1 segment in City Bexley
            S6 (row 7)
          3 segments with no City
            S1 (row 2)
            S2 (row 3)
            S3 (row 4)

    Blank assignments
      Ward is blank on 2 segments
        S23 (row 24)
        S24 (row 25)
      City is blank on 5 segments
        S1 (row 2)
        S2 (row 3)
        S3 (row 4)
        S23 (row 24)
        S24 (row 25)

    """
  with_tool(() => {
    expect run_command("- --text --tolerance 25", input: input)
      == CommandResult { stdout: expected }
  })
}

test "a pair can have both a local link and a near miss" with scenarios {
  input = """
    Street,Precinct,City
    Ash,1,Avon
    Bay,1,Avon
    Cedar,1,Avon
    Dell,2,Avon
    Elm,2,Avon
    Fir,2,Avon
    Gum,3,Bexley
    Hill,3,Bexley
    Ivy,4,
    Jay,4,
    """
  expected = """
    Address columns
      Street

    Kinds of district
      Precinct: 4 districts
      City: 2 districts, partial

    Equivalent kinds
      none

    Solid links
      none

    Local links
      Precinct nests in City where there is one

    Near misses
      1. Precinct almost nests in City. 1 of 4 districts doesn't fit, by 2 segments.
        Precinct 4 has no City
          Ivy (row 10)
          Jay (row 11)

    Blank assignments
      City is blank on 2 segments
        Ivy (row 10)
        Jay (row 11)

    """
  with_tool(() => {
    expect run_command("- --text --tolerance 25", input: input)
      == CommandResult { stdout: expected }
  })
}

test "a precinct that's mostly outside the city strays where it's inside" with scenarios {
  input = """
    Street,Precinct,City
    Ash,1,Avon
    Bay,1,Avon
    Cedar,1,Avon
    Dell,2,Avon
    Elm,2,Avon
    Fir,2,Avon
    Gum,3,Avon
    Hill,3,
    Ivy,3,
    Jay,3,
    Key,4,
    Lime,4,
    """
  expected = """
    Address columns
      Street

    Kinds of district
      Precinct: 4 districts
      City: 1 district, partial

    Equivalent kinds
      none

    Solid links
      none

    Near misses
      1. Precinct almost nests in City where there is one. 1 of 4 districts doesn't fit, by 1 segment.
        Precinct 3 is split
          3 segments with no City
          1 segment in City Avon
            Gum (row 8)

    Blank assignments
      City is blank on 5 segments
        Hill (row 9)
        Ivy (row 10)
        Jay (row 11)
        Key (row 12)
        Lime (row 13)

    """
  with_tool(() => {
    expect run_command("- --text", input: input) == CommandResult { stdout: expected }
  })
}

test "a precinct that's split evenly by the city line has its main part inside" with scenarios {
  input = """
    Street,Precinct,City
    Ash,1,Avon
    Bay,1,Avon
    Cedar,1,Avon
    Dell,2,Avon
    Elm,2,Avon
    Fir,2,Avon
    Gum,3,
    Hill,3,
    Ivy,3,Avon
    Jay,3,Avon
    Key,4,Bexley
    Lime,4,Bexley
    Moss,5,Bexley
    Nut,5,Bexley
    Oak,6,Bexley
    Pine,6,
    Quay,6,
    Rye,7,
    Sage,7,
    Teal,7,
    Union,7,
    """
  expected = """
    Address columns
      Street

    Kinds of district
      Precinct: 7 districts
      City: 2 districts, partial

    Equivalent kinds
      none

    Solid links
      none

    Near misses
      1. Precinct almost nests in City where there is one. 2 of 7 districts don't fit, by 3 segments.
        Precinct 3 is split
          2 segments in City Avon
          2 segments with no City
            Gum (row 8)
            Hill (row 9)
        Precinct 6 is split
          2 segments with no City
          1 segment in City Bexley
            Oak (row 16)

    Blank assignments
      City is blank on 8 segments
        Gum (row 8)
        Hill (row 9)
        Pine (row 17)
        Quay (row 18)
        Rye (row 19)
        Sage (row 20)
        Teal (row 21)
        Union (row 22)

    """
  with_tool(() => {
    expect run_command("- --text --tolerance 25", input: input)
      == CommandResult { stdout: expected }
  })
}

test "a main part that's outside is followed by its strays, with the biggest part first"
    with scenarios {
  expected = """
    Address columns
      Street

    Kinds of district
      Precinct: 4 districts
      City: 2 districts, partial

    Equivalent kinds
      none

    Solid links
      none

    Near misses
      1. City almost nests in Precinct. 2 of 2 districts don't fit, by 3 segments.
        City Bexley is split
          3 segments in Precinct 2
          2 segments in Precinct 3
            Ivy (row 10)
            Key (row 12)
        City Avon is split
          3 segments in Precinct 1
          1 segment in Precinct 3
            Gum (row 8)
      2. Precinct almost nests in City where there is one. 1 of 4 districts doesn't fit, by 3 segments.
        Precinct 3 is split
          3 segments with no City
          2 segments in City Bexley
            Ivy (row 10)
            Key (row 12)
          1 segment in City Avon
            Gum (row 8)

    Blank assignments
      City is blank on 5 segments
        Hill (row 9)
        Jay (row 11)
        Lime (row 13)
        Moss (row 14)
        Nut (row 15)

    """
  with_tool(saved: rural_precinct, () => {
    expect run_command("t.csv --text --tolerance 40") == CommandResult { stdout: expected }
  })
}

test "the tolerance changes nothing but the near misses" with scenarios {
  tolerance = each("0", "4", "6", "100")
  with_tool(() => {
    for input in [
      town,
      two_cities,
      riverton_with_lighting(),
      county_with_two_blanks(39),
      county_with_two_blanks(40),
    ] {
      usual = run_command("- --text", input: input).stdout
      report = run_command("- --text --tolerance {tolerance}", input: input).stdout
      expect report.cut_text("Near misses").0 == usual.cut_text("Near misses").0
      expect report.cut_text("Blank assignments").1 == usual.cut_text("Blank assignments").1
    }
  })
}

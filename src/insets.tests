import ./samples
import ./steps { Findings, findings_in }

// The lines of text in each panel.
fn texts(panels: [Block]) -> List<List<Text>> {
  panels.map(each => {
    var lines = List<Text>()
    for line in Html.join(each.marks).text().lines() {
      rest = line.strip_suffix("</text>") else continue
      lines.push(rest.cut_last('>').1 else panic("text is in a tag"))
    }

    lines
  })
}

fn insets_of(columns: [Text], tolerance: near_misses.Percent = 5) -> List<List<Text>> {
  Findings { input, misses, .. } = findings_in(columns, tolerance)
  texts(of_near_misses(input, misses))
}

test "an inset shows the split district, what splits it, and where the stray is" {
  expect insets_of(["11122334", "NNSSSNNS"]) == [
    [
      "1",
      "K0 almost nests in K1",
      "1 of 4 districts doesn&#39;t fit, by 1 segment.",
      "K0 1",
      "K1 N: 2 segments",
      "K1 S: 1 segment",
      "S2 (row 4)",
    ],
  ]
}

test "an inset shows a district that lies in no larger one" {
  expect insets_of(["1122334", "NNNNSS."])[0][3..]
    == ["K0 4", "has no K1 on any of its segments", "S6 (row 8)"]
}

test "an inset shows the segments that are outside a partial kind, and not as a district" {
  Findings { input, misses, .. } = findings_in(["11112233", "N...NNNN"], tolerance: 60)
  panels = of_near_misses(input, misses)
  expect texts(panels)[0][3..] == [
    "K0 1",
    "K1 N: 1 segment",
    "3 segments with no K1",
    "S1 (row 3)",
    "S2 (row 4)",
    "S3 (row 5)",
  ]

  // They take the last three quarters of the bar, and it's hollow there.
  marks = Html.join(panels[0].marks).text().lines()
  expect marks.count(mark => mark.starts_with("<rect x=")) == 2
  expect marks.any(mark => mark.starts_with("<path d=\"M69.5 ") and mark.contains("h194v13"))
}

test "a main part that's outside comes first, and is hollow and not listed" {
  Findings { input, misses, .. } = findings_in(["1111222333", "...NNNN..."], tolerance: 5)
  panels = of_near_misses(input, misses.filter(miss => miss.is_local))
  expect texts(panels)[0].last_items(4)
    == ["K0 1", "3 segments with no K1", "K1 N: 1 segment", "S3 (row 5)"]

  // It takes the first three quarters of the bar, and the rest has a stray's color.
  marks = Html.join(panels[0].marks).text().lines()
  expect marks.any(mark => mark.starts_with("<path d=\"M0.5 ") and mark.contains("h194v13"))
  expect marks.any(mark => mark.starts_with("<rect x=\"195\"") and mark.contains(piece_color(1)))
}

test "every responsible district is shown, however many there are, and no other" {
  panels = insets_of(["aabbccddeeffggzz", "NSNSNSNSNSNSNNSS"], tolerance: 40)
  expect panels.map(lines => lines.filter(line => line.starts_with("K0 ") and line.size == 4))
    == [["K0 a", "K0 b", "K0 c", "K0 d"], ["K0 e", "K0 f"]]
  expect panels[1][..3] == ["1", "K0 almost nests in K1", "Continued"]
}

test "blanks have a panel, if there are any" {
  expect of_blanks(samples.table_of(["12", "AB"])) is none
  blanks = of_blanks(samples.table_of(["1....", "ABCDE", "....."])) else panic("there are blanks")
  expect texts([blanks])[0].last_items(7) == [
    "K2 is blank on every segment, and is",
    "left out",
    "K0 is blank on 4 segments",
    "S1 (row 3)",
    "S2 (row 4)",
    "S3 (row 5)",
    "and 1 more",
  ]
}

test "a bar is filled exactly, and one stray in thousands can be seen" {
  widths = bar_widths([9999, 1])
  expect widths.sum() == inner_width and widths[1] >= 6
}

test "panels fill the shortest column" {
  panels = [100, 20, 20].map(height => Block { width: panel_width, height })
  block = in_columns(panels, max_width: 600)
  expect (block.width, block.height) == (594, 100)
}

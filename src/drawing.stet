// Colors, lettering, and blocks of SVG that grow downward as things are added to them.
import markup
import printf
import unicode
import unicode/wrapping

pub const ink = "#1c2b3a"
pub const slate = "#566676"
pub const navy = "#1f4e79"
pub const orange = "#b84a00"
pub const green = "#1b7a4b"
pub const purple = "#6d3fa3"

pub const badge_radius = 10

// The widths below are Arial's, which the other two fonts share.
pub const font_family = "Arial, Helvetica, 'Liberation Sans', sans-serif"

pub table Style | size: Int | is_bold: Bool | color: Str {
  title         | 24        | true          | ink
  name          | 15        | true          | ink
  subheading    | 13        | true          | ink
  miss_heading  | 14        | true          | orange
  blank_heading | 14        | true          | purple
  body          | 12        | false         | ink
  aside         | 12        | false         | slate
  blank         | 12        | false         | purple
}

fn Style.line_height(self) -> Int { @size + 4 }

// An SVG file can't measure its text, so this estimates it, and errs toward too wide.
table em_width(char: Char) -> F64 {
  ' ' or 'i' or 'j' or 'l' or 'I' or '.' or ',' or '\'' => 0.28
  'f' or 'r' or 't' or '(' or ')' or '-' => 0.36
  'm' or 'w' or 'M'                      => 0.84
  'a'..='z' or '0'..='9' or '–'          => 0.56
  'W' or '@' or '%'                      => 1.0
  ' '..='~'                              => 0.75
  else                                   => 1.0
}

pub fn Style.width_of(self, text: Str) -> F64 {
  var ems = 0.0
  for char in text.chars { ems += em_width(char) }
  ems * F64(@size) * if @is_bold { 1.08 } else { 1.0 }
}

// A word that's too wide is broken and never cut short, or two districts could look like one.
fn Style.wrap(self, text: Str, width: Int) -> List<Text> {
  var lines = List<Text>()
  for row in wrapping.at_spaces(text, F64(width), word => @width_of(word)) {
    var line = ""
    for grapheme in unicode.graphemes(row) {
      if not line.is_empty() and @width_of(line + grapheme) > F64(width) {
        lines.push(replace(edit line, ""))
      }

      line.add(grapheme)
    }

    lines.push(line)
  }

  lines
}

// The number that ties a dashed link to its inset.
pub fn badge(number: Int, x: Int, y: Int) -> Html {
  size = if number < 100 { 12 } else { 9 }
  """
    <circle cx="{x}" cy="{y}" r="{badge_radius}" fill="{orange}"/><text x="{x}" y="{y + size / 3}" font-size="{size}" font-weight="bold" fill="#fff" text-anchor="middle">{number}</text>

    """
}

// Its origin is its top left corner.
pub data Block { width: Int, height: Int = 0, marks: List<Html> = [] }

fn Block.add_lines(edit self, lines: [Text], style: Style, x: Int, anchor: Str) {
  weight = if style.is_bold { "bold" } else { "normal" }
  for line in lines {
    @marks.push("""
      <text x="{x}" y="{@height + style.size}" font-size="{style.size}" font-weight="{weight}" fill="{style.color}" text-anchor="{anchor}">{line}</text>

      """)
    @height += style.line_height()
  }
}

pub fn Block.write(edit self, text: Str, style: Style, indent: Int = 0) {
  lines = style.wrap(printf.replace_control_chars(text), @width - indent)
  @add_lines(lines, style, indent, "start")
}

pub fn Block.write_centered(edit self, text: Str, style: Style) {
  lines = style.wrap(printf.replace_control_chars(text), @width)
  @add_lines(lines, style, @width / 2, "middle")
}

// Draws another block inside this one, and grows to hold it.
pub fn Block.place(edit self, inner: Block, x: Int, y: Int) {
  @marks.push("<g transform=\"translate({x} {y})\">\n{inner.marks}</g>\n")
  @height = max(@height, y + inner.height)
}

// Adds another block in the middle, below all that's here.
pub fn Block.append(edit self, inner: Block, gap: Int) {
  @place(inner, (@width - inner.width) / 2, @height + gap)
}

test "text wraps at its spaces" {
  expect Style.body.wrap("State senate district", 80) == ["State senate", "district"]
}

test "wrapping loses no letter, and overflows no line" (text: Text) {
  shown = printf.replace_control_chars(text + "W".repeat(30))
  lines = Style.name.wrap(shown, 100)
  expect unicode.words(lines.join("")).join("") == unicode.words(shown).join("")
  expect lines.all(line => Style.name.width_of(line) <= 100.0 or unicode.grapheme_count(line) == 1)
}

test "a name can't add markup" {
  var block = Block { width: 500 }
  block.write("<script>&\u{0}", :body)
  expect Html.join(block.marks).xml().contains(">&lt;script&gt;&amp;\u{fffd}</text>")
}

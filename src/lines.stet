// Paragraphs with hanging indents, and the styles that they share.
import extra/tui { Run, Style }

pub const plain = Style {}
pub const strong = Style { bold: true }
pub const muted = Style { dim: true }
pub const warning = Style { color: :yellow, bold: true }

// `margin` goes before the first row, and the later rows are indented to match.
pub data Line { indent: Size = 0, margin: Run = Run { text: "" }, runs: List<Run> = [] }

pub data Row { indent: Size, runs: List<Run> }

pub fn line(indent: Size, text: Str, style: Style) -> Line {
  Line { indent, runs: [Run { text, style }] }
}

// The sign in the margin tells a note from the law, even on a screen that has no colors.
pub fn note(indent: Size, sign: Str, text: Str, style: Style) -> Line {
  Line { indent, margin: Run { text: "{sign} ", style }, runs: [Run { text, style }] }
}

// Indents give way on a narrow screen, so that no word is pushed off it.
pub fn wrap(lines: [Line], columns: Size) -> List<Row> {
  var rows = List<Row>()
  for each in lines {
    indent = min(each.indent, columns / 3)
    hang = tui.display_width(each.margin.text)
    if each.runs.is_empty() or hang > columns / 3 {
      wrapped = tui.wrap([each.margin] + each.runs, columns - indent)
      if wrapped.is_empty() { rows.push(Row { indent, runs: [] }) }
      for runs in wrapped { rows.push(Row { indent, runs }) }
      continue
    }

    for index, runs in tui.wrap(each.runs, columns - indent - hang) {
      rows.push(
        if index == 0 {
          Row { indent, runs: [each.margin] + runs }
        } else {
          Row { indent: indent + hang, runs }
        }
      )
    }
  }

  rows
}

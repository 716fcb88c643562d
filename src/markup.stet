// Turns wording into styled text, with its citations and its changes marked.
import extra/tui { Run, Style }
import ./lines { warning }
import ./redline { Hunk }
import ./references { Reference }
import ./wording { Token }

// The brackets keep struck words from passing for law where a terminal can't draw the styles.
pub const removed_style = Style { color: :red, strike: true }
pub const added_style = Style { color: :green, bold: true }
pub const renumbered_style = Style { color: :magenta }

// `references` has one for each citation that's still to be written.
type Pen { runs: List<Run> = [], references: [Reference], chosen: Reference? }

// `references` has one for each citation in the later wording.
pub fn of_wording(
  hunks: [Hunk],
  references: [Reference],
  chosen: Reference?,
  style: Style,
) -> List<Run> {
  var pen = Pen { references, chosen }
  for hunk in hunks {
    if not hunk.removed.is_empty() {
      pen.add("[-{wording.plain_text(hunk.removed).replace("\n", " ¶ ")}-]", removed_style)
    }

    if not hunk.added.is_empty() {
      pen.add("\{+", added_style)
      pen.add_tokens(hunk.added, added_style)
      pen.add("+}", added_style)
    }

    pen.add_tokens(hunk.kept, style)
  }

  pen.runs
}

// A heading changes as a whole.
pub fn of_heading(before: Str, after: Str, style: Style) -> List<Run> {
  var runs = List<Run>()
  if before == after {
    if not after.is_empty() {
      runs.push(Run { text: after, style: Style { ..style, bold: true } })
    }
  } else {
    if not before.is_empty() {
      runs.push(Run { text: "[-{before}-]", style: removed_style })
    }

    if not after.is_empty() { runs.push(Run { text: "\{+{after}+}", style: added_style }) }
  }

  runs
}

fn Pen.add_tokens(edit self, tokens: [Token], style: Style) {
  for token in tokens {
    match token {
      :word(_) | :space => @add(token.text(), style)
      :paragraph_break => @add("\n\n", style)
      :citation(_) => @add_citation(style)
    }
  }
}

fn Pen.add_citation(edit self, style: Style) {
  reference = @references[0]
  @references = @references[1..]
  color: tui.Color = if reference.is_flagged() { :yellow } else { :cyan }
  is_chosen = @chosen == reference
  @add("{reference.citation.number}", Style { ..style, color, underline: true, reverse: is_chosen })
  if reference.is_flagged() { @add("[!]", warning) }
}

fn Pen.add(edit self, text: Str, style: Style) {
  if @runs.last()?.style == style {
    @runs[@runs.size - 1].text.add(text)
  } else {
    @runs.push(Run { text, style })
  }
}

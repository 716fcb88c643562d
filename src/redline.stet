// Compares two wordings, word by word.
import diff
import ./wording { Token, Wording }

// Words that were taken out, words that were put in their place, and then words that stayed.
pub data Hunk { removed: Wording, added: Wording, kept: Wording }

pub spec fn earlier_text(hunks: [Hunk]) -> [Token] {
  hunks.flat_map(hunk => hunk.removed + hunk.kept)
}

pub spec fn later_text(hunks: [Hunk]) -> [Token] { hunks.flat_map(hunk => hunk.added + hunk.kept) }

pub fn compare(before: [Token], after: [Token]) -> List<Hunk> {
  // Both wordings can be read back from the comparison, word for word.
  claim earlier_text(result) == before and later_text(result) == after

  var hunks = List<Hunk>(), old_at: Size = 0, new_at: Size = 0
  for run in common_runs(before, after) {
    invariant old_at <= before.size and earlier_text(hunks) == before[..old_at]
    invariant new_at <= after.size and later_text(hunks) == after[..new_at]

    (old_end, new_end) = (run.old_start + run.size, run.new_start + run.size)
    kept = before[run.old_start..old_end]

    // diff only proposes the runs. A wrong one would make the comparison longer, but not false.
    if kept != after[run.new_start..new_end] { continue }
    hunks.push(Hunk {
      removed: before[old_at..run.old_start],
      added: after[new_at..run.new_start],
      kept,
    })

    (old_at, new_at) = (old_end, new_end)
  }

  hunks.push(Hunk { removed: before[old_at..], added: after[new_at..], kept: [] })
  hunks
}

data CommonRun { old_start: Size, new_start: Size, size: Size }

// A lone space between two changes isn't counted, so that a rewritten phrase reads as one change.
fn common_runs(before: [Token], after: [Token]) -> List<CommonRun> {
  var runs = List<CommonRun>(), is_open = false
  for change in diff.items(before, after) {
    if change is :same(old_start, new_start) {
      if not is_open { runs.push(CommonRun { old_start, new_start, size: 0 }) }
      runs[runs.size - 1].size += 1
    }

    is_open = change is :same(_, _)
  }

  runs.filter(run => {
    is_lone_space = run.size == 1 and before[run.old_start] is :space
    follows_change = run.old_start > 0 or run.new_start > 0
    not (is_lone_space and follows_change)
  })
}

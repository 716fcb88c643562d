// Compares two wordings, word by word.
import diff
import ./wording { Token, Wording }

// Words that were taken out, words that were put in their place, and then words that stayed.
pub data Hunk { removed: Wording, added: Wording, kept: Wording }

pub spec fn earlier_text(hunks: [Hunk]) -> [Token] {
  hunks.flat_map(hunk => hunk.removed + hunk.kept)
}

pub spec fn later_text(hunks: [Hunk]) -> [Token] { hunks.flat_map(hunk => hunk.added + hunk.kept) }

pub fn compare(before: [Token], after: [Token]) -> List<Hunk> {
  // Both wordings can be read back from the comparison, word for word.
  claim earlier_text(result) == before and later_text(result) == after

  var hunks = List<Hunk>(), old_at: Size = 0, new_at: Size = 0
  for run in common_runs(before, after) {
    invariant old_at <= before.size and earlier_text(hunks) == before[..old_at]
    invariant new_at <= after.size and later_text(hunks) == after[..new_at]

    (old_end, new_end) = (run.old_start + run.size, run.new_start + run.size)
    kept = before[run.old_start..old_end]

    // diff only proposes the runs. A wrong one would make the comparison longer, but not false.
    if kept != after[run.new_start..new_end] { continue }
    hunks.push(Hunk {
      removed: before[old_at..run.old_start],
      added: after[new_at..run.new_start],
      kept,
    })

    (old_at, new_at) = (old_end, new_end)
  }

  hunks.push(Hunk { removed: before[old_at..], added: after[new_at..], kept: [] })
  hunks
}

data CommonRun { old_start: Size, new_start: Size, size: Size }

// A lone space between two changes isn't counted, so that a rewritten phrase reads as one change.
fn common_runs(before: [Token], after: [Token]) -> List<CommonRun> {
  var runs = List<CommonRun>(), is_open = false
  for change in diff.items(before, after) {
    if change is :same(old_start, new_start) {
      if not is_open { runs.push(CommonRun { old_start, new_start, size: 0 }) }
      runs[runs.size - 1].size += 1
    }

    is_open = change is :same(_, _)
  }

  runs.retain(run => run.size > 1 or before[run.old_start] is not :space)
  with_matching_edges(runs, before, after)
}

// Adds whatever matches at either end of each gap between the runs, such as a lone space beside an
// insertion.
fn with_matching_edges(runs: [CommonRun], before: [Token], after: [Token]) -> List<CommonRun> {
  var result = List<CommonRun>(), old_at: Size = 0, new_at: Size = 0
  for run in runs + [CommonRun { old_start: before.size, new_start: after.size, size: 0 }] {
    room = min(run.old_start - old_at, run.new_start - new_at)
    var head: Size = 0, tail: Size = 0
    while head < room and before[old_at + head] == after[new_at + head] { head += 1 }
    while head + tail < room
        and before[run.old_start - tail - 1] == after[run.new_start - tail - 1] {
      tail += 1
    }

    if head > 0 {
      result.push(CommonRun { old_start: old_at, new_start: new_at, size: head })
    }

    result.push(CommonRun {
      old_start: run.old_start - tail,
      new_start: run.new_start - tail,
      size: run.size + tail,
    })

    (old_at, new_at) = (run.old_start + run.size, run.new_start + run.size)
  }

  result
}

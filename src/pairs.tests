// A plain model of README.md's rules for pairing. It shares no code with the program.
import ./orders { Address }

// In a list of these, the restated provision comes first. Two have the same words if `words` is
// equal, and it's empty for one with none of its own.
pub data Row { path: Address, words: Text }

// Returns the positions of the rows that are directly under the one at `at`.
pub fn list_under(rows: [Row], at: Int) -> List<Int> {
  var found = List<Int>()
  for below in at + 1..rows.size {
    if rows[below].path.size <= rows[at].path.size { break }
    if rows[below].path.size == rows[at].path.size + 1 { found.push(below) }
  }

  found
}

fn words_of(rows: [Row], at: Int) -> Text {
  if not rows[at].words.is_empty() { return rows[at].words }
  words_of(rows, list_under(rows, at).first() else return "")
}

// Returns the old and new position of each pair. `stated` has those that `was` makes.
pub fn pairs_of(
  olds: [Row],
  news: [Row],
  stated: [(Int, Int)],
  ambiguous: [Address],
) -> List<(Int, Int)> {
  var pairs: List<(Int, Int)> = [(0, 0)], done = 0
  pairs.extend(stated)
  while done < pairs.size {
    (left, right) = (list_under(olds, pairs[done].0), list_under(news, pairs[done].1))
    done += 1
    for a in left {
      words = words_of(olds, a)
      if left.count(each => words_of(olds, each) == words) == 1
          and right.filter(each => words_of(news, each) == words) is [b]
          and not pairs.any(pair => pair.0 == a or pair.1 == b) {
        pairs.push((a, b))
      }
    }

    if left.map(a => olds[a].path.last()) != right.map(b => news[b].path.last()) { continue }
    if pairs.any(((a, b)) => left.find(a) != right.find(b)) { continue }
    for i, a in left {
      is_guess = words_of(olds, a) != words_of(news, right[i]) and ambiguous.has(olds[a].path)
      if not is_guess { pairs.push_unique((a, right[i])) }
    }
  }

  pairs
}

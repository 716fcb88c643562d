// Puts new words into a wording, and decides which spaces there are where the two meet.
import ./matching { reads_like }
import ./wording { Token, Wording, cited, is_word, push_joined }

// Puts `words` in place of the tokens from `start` to `end`.
pub fn spliced(tokens: [Token], start: Size, end: Size, words: [Token]) -> Wording {
  claim cited(result) == cited(tokens[..start]) + cited(words) + cited(tokens[end..])

  // The marks that were there go by where they were, and new ones by where they're put.
  joined = tokens[..start] + words + tokens[end..]
  ends_open = if words.all(token => token is :space) {
    is_left_open(tokens, start)
  } else {
    is_left_open(joined, start + words.size)
  }

  var whole = copy tokens[..start]
  attach(edit whole, words, is_left_open(tokens, start), hugs_left(joined, start))
  attach(edit whole, tokens[end..], ends_open, hugs_left(tokens, end))
  if whole.last() is some(:space | :paragraph_break) { _ = whole.pop() }
  whole
}

// Where the two meet, it closes up a stray gap, and keeps words from running together. `is_open` is
// true if no space should come after `tokens`, and `hugs` if none should come before `more`.
fn attach(edit tokens: Wording, more: [Token], is_open: Bool, hugs: Bool) {
  claim cited(tokens) == cited(old tokens) + cited(more)

  first = more.first() else return
  if tokens.last() is some(:space) and hugs { _ = tokens.pop() }
  if tokens.last() is some(last) and is_word(last) and is_word(first) { tokens.push(:space) }
  is_stray = match first {
    :space => is_open or tokens.last() is none | some(:paragraph_break)
    :paragraph_break => tokens.last() is none | some(:paragraph_break)
    :word(_) | :citation(_) => false
  }

  for at, token in more {
    invariant cited(tokens) == cited(old tokens) + cited(more[..at])

    if at > 0 or not is_stray { push_joined(edit tokens, token) }
  }
}

// True if the tokens up to `end` finish with an opening bracket or quotation mark, but for a space.
fn is_left_open(tokens: [Token], end: Size) -> Bool {
  at = tokens[..end].find_last_where(token => token is not :space) else return false
  tokens[at] is :word("(" | "“") or is_undirected(tokens[at]) and opens(tokens, at)
}

// True if no space should come before the token at `at`.
fn hugs_left(tokens: [Token], at: Size) -> Bool {
  token = tokens.get(at) else return false
  ends_a_phrase(token) or is_undirected(token) and not opens(tokens, at)
}

fn ends_a_phrase(token: Token) -> Bool {
  token is :space | :paragraph_break | :word("," | "." | ";" | ":" | ")" | "”")
}

// True for a quotation mark whose shape doesn't say whether it opens or closes. A single one's
// never does, since it may be an apostrophe, whose shape mustn't matter (rule 10 in NOTES.md).
fn is_undirected(token: Token) -> Bool { token is :word("\"" | "'" | "‘" | "’") }

// True if such a mark opens a quotation. That's plain if it leans on words on just one side.
// Otherwise it does the opposite of the last mark like it, and opens if there's none.
fn opens(tokens: [Token], at: Size) -> Bool {
  var is_open = false
  for i, token in tokens[..at + 1] {
    if not reads_like(token, tokens[at]) { continue }
    is_free_before = tokens[..i].last() is none | some(:space | :paragraph_break | :word("("))
    is_free_after = i + 1 == tokens.size or ends_a_phrase(tokens[i + 1])
    is_open = if is_free_before != is_free_after { is_free_before } else { not is_open }
  }

  is_open
}

// The numbers that provisions go by, such as 4, 4A and 4(2)(a).

// A section's label, and then a label in parentheses for each level below it.
pub type Number { text: Text }

pub Number is Shown {
  fn text(self) -> Text { @text }
}

const label_bytes = ascii_set_where(c => c is '0'..='9' | 'a'..='z' | 'A'..='Z' | '.' | '-')

fn is_label(label: Str) -> Bool {
  not label.is_empty() and label.bytes.all(byte => label_bytes.has(byte))
}

pub fn Number.parse(text: Str) -> Number? {
  parts = text.split('(').list()
  section = try parts.first()
  if not is_label(section) or not section[0].is_digit() { return none }
  for part in parts[1..] {
    if not is_label(try part.strip_suffix(")")) { return none }
  }

  Number { text }
}

// A section's depth is 0.
pub fn Number.depth(self) -> Size { @text.count("(") }

pub fn Number.parent(self) -> Number? {
  (parent, some(_)) = @text.cut_last('(') else return none
  Number { text: parent }
}

// Returns the number of the section that it is, or is in.
pub fn Number.section(self) -> Number { Number { text: @text.cut('(').0 } }

// Returns the last label as it's printed in the margin, such as 4 or (a).
pub fn Number.label(self) -> Str { @text[(@text.find_last('(') else 0)..] }

// True for `outer` itself and for every number below it.
pub fn Number.is_within(self, outer: Number) -> Bool {
  rest = @text.strip_prefix(outer.text) else return false
  rest.is_empty() or rest.starts_with("(")
}

// Returns what this number becomes when `outer` is renumbered as `to`.
pub fn Number.carried(self, outer: Number, to: Number) -> Number {
  require @is_within(outer)

  Number { text: to.text + @text[outer.text.size..] }
}

// Returns this number with the last label of `other`, which is at the same depth.
pub fn Number.relabeled(self, other: Number) -> Number {
  Number { text: @text.trim_suffix(@label()) + other.label() }
}

// Returns the number that a subdivision with this label has under `parent`.
pub fn Number.under(self, parent: Number) -> Number { Number { text: parent.text + @label() } }

// Returns those that occur more than once.
pub fn repeated(numbers: [Number]) -> List<Number> {
  var seen = Set<Number>(), again = List<Number>()
  for number in numbers {
    if not seen.add(number) { again.push(number) }
  }

  again
}

// Works out where a clerk needs to be told that an amendment was set aside.
import ./acts { Amendment }
import ./law { Id, Law }
import ./numbers { Number }

// Returns every provision that the amendment might have been meant for. It's empty only if the law
// has no trace of any section that the amendment names.
pub fn of(amendment: Amendment, law: Law) -> Set<Id> {
  var ids = Set<Id>()
  for instruction in amendment.instructions {
    for subject in instruction.subjects() { add_nearest(edit ids, law, subject.number, true) }
    for number in instruction.new_numbers() { add_nearest(edit ids, law, number, false) }
    if instruction.anchor() is some(anchor) { add_nearest(edit ids, law, anchor.number, false) }
  }

  ids
}

// Adds each provision that has or ever had this number. If none has it now, the parent's
// number is tried too, since that's where a clerk would look.
fn add_nearest(edit ids: Set<Id>, law: Law, number: Number, with_subdivisions: Bool) {
  var is_found = false
  for at, provision in law.provisions {
    if not provision.history.any(mark => mark.number == number) { continue }
    if provision.is_in_force and provision.number == number { is_found = true }
    end = if with_subdivisions { law.end_of(at) } else { at + 1 }
    for concerned in law.provisions[at..end] { ids.add(concerned.id) }
  }

  if not is_found and number.parent() is some(parent) { add_nearest(edit ids, law, parent, false) }
}

// The small statutes that worked cases in several files share.
import ./acts { Amendment }
import ./helpers { act, statute }
import ./timeline { Timeline }

const quay_sections = """
  section 1: Dues
    See [2] and [3].
  section 2: Lights
    The owner shines.
  section 3: Berths
    The owner moors.
  section 3(a)
    ships.
  section 3(b)
    boats.
  """

pub fn quay_act(amendments: List<Amendment>, more_sections: Str = "") -> Timeline {
  Timeline.new(statute("{quay_sections}\n{more_sections}"), amendments)
}

pub const the_swap = "renumber 2 as 3, 3 as 2"
pub const typo = `in 1 replace "Sea" with "Read"`

// No. 1 would have swapped 2 and 3 in 2005, but is set aside.
pub fn after_a_failed_swap(others: List<Amendment>) -> Timeline {
  quay_act([act(1, 2005, "{the_swap}\n{typo}")] + others)
}

pub const dues = """
  section 1: Dues
  section 1(a)
    Tugs pay ten crowns.
  section 1(b)
    Barges pay five crowns.
  section 2: Speed
    Slow.
  """

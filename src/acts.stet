// The statute and its amendments, as their files give them.
import time { Date }
import ./numbers { Number }
import ./wording { Wording }

// A provision as it's written. In a list of them, subdivisions come right after their parent.
pub data Draft { number: Number, heading: Text = "", wording: Wording = [] }

pub data Statute { title: Text, effective: Date, drafts: List<Draft> }

// The revisions in order, each with the ranges that count after it.
import ./ranges { Ranges }
import ./revisions { Revision }

// A revision, and the ranges of the species as it leaves them.
pub data Step { revision: Revision, ranges: Ranges }

pub type Chain = List<Step> where it.size > 0

// One search of one place, which its searcher may hand to a colleague partway through.
import ./place { Note }
import ./signature { Signature }

// A sweep is `left` by its searcher, or `taken_back` by a clerk.
pub type Outcome = finished | left | taken_back

pub data End { outcome: Outcome, at: Moment, note: Note = "" }

// `list` has the numbers of the items that came with the claim. The searcher and the signature are
// those of whoever holds it now, or held it at its end.
pub data Sweep {
  place_id: Text,
  searcher_id: Text,
  started_at: Moment,
  list: List<Int>,
  end: End? = none,
  signature: Signature? = none,
  handovers: Int = 0,  // how many there have been
}

// Someone who gave or took a sweep, and the names that they and its place had then.
pub data Party { id: Text, signature: Signature }

pub data Handover { giver: Party, taker: Party, at: Moment, note: Note }

pub fn Sweep.is_underway(self) -> Bool { @end is none }

pub fn Sweep.is_finished(self) -> Bool { @end is some(end) and end.outcome is :finished }

// A sweep that was left or taken back counts for nothing.
pub fn Sweep.may_count(self) -> Bool { @is_underway() or @is_finished() }

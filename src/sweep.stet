// One person's search of one place.
import ./place { Note }
import ./signature { Signature }

// A sweep is `left` by its searcher, or `taken_back` by a clerk.
pub type Outcome = finished | left | taken_back

pub data End { outcome: Outcome, at: Moment, note: Note = "" }

// `list` has the numbers of the items that the searcher received on claiming the place.
pub data Sweep {
  place_id: Text,
  searcher_id: Text,
  started_at: Moment,
  list: List<Int>,
  end: End? = none,
  signature: Signature? = none,
}

pub fn Sweep.is_underway(self) -> Bool { @end is none }

pub fn Sweep.is_finished(self) -> Bool { @end is some(end) and end.outcome is :finished }

// A sweep that was left or taken back counts for nothing.
pub fn Sweep.may_count(self) -> Bool { @is_underway() or @is_finished() }

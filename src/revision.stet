// What an edit of a report did to its search. It's saved in the item's history, which attendants
// read and nobody can alter. So it mustn't hold the item's wording, which may name a guest.

// What became of the name and description. Only a `changed` one starts the search over.
pub type Wording = same | corrected | changed

// Each place has the name that it had then. `was_tried` is as things stood just before the edit.
pub data AddedPlace { id: Text, name: Text }
pub data DroppedPlace { id: Text, name: Text, was_tried: Bool }

pub data TimeMove { from: Moment, to: Moment }

pub data Revision {
  wording: Wording = :same,
  added: List<AddedPlace> = [],
  dropped: List<DroppedPlace> = [],
  last_seen: TimeMove? = none,
}

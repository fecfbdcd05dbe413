// A place where things get lost, such as the pool deck.
import ../share/kinds { PlaceKind }

// A form shows the message that follows each `where`.
pub type PlaceName = Text
  where not it.is_blank() and it.char_count() <= 60, "Enter a name of up to 60 characters."

pub type Note = Text where it.char_count() <= 500, "Keep this to 500 characters."

// `tips` says where things tend to turn up, and is shown to whoever searches the place.
pub data PlaceDetails { name: PlaceName, kind: PlaceKind = :other, tips: Note = "" }

// A place is never deleted, since old sweeps refer to it. One that's retired isn't offered for new
// reports.
pub data Place { details: PlaceDetails, is_retired: Bool = false }

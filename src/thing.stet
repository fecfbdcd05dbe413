// Something that has been handed in, whether or not anyone has reported it missing.
import ../share/kinds { ItemKind }
import ./place { Note }
import ./signature { Signature }

pub type ThingName = Text
  where not it.is_blank() and it.char_count() <= 80, "Say what it is, in up to 80 characters."

// Everyone may see all of this.
pub data Details {
  name: ThingName,
  kind: ItemKind = :other,
  description: Note = "",
  place_id: Text,
  found_at: Moment,
}

pub data Thing { details: Details }

// What was done to a thing. Attendants read this and nobody can alter it, so it mustn't hold the
// thing's wording, which may name a guest.
pub type Deed = logged(place_id: Text)

pub fn Deed.place_id(self) -> Text? {
  match self {
    :logged(place_id) => place_id
  }
}

// One line of a thing's history.
pub data ThingEvent { what: Deed, user_id: Text, at: Moment, signature: Signature }

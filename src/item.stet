// A missing item, and its owner.
import ../share/kinds { ItemKind }
import ./place { Note }

pub type ItemName = Text
  where not it.is_blank() and it.char_count() <= 80, "Say what's missing, in up to 80 characters."

pub type LikelyPlaces = List<Text>
  where not it.is_empty(), "Choose at least one place that the owner visited."

// What the clerk records about an item, all of which its searchers may see.
pub data Report {
  name: ItemName,
  kind: ItemKind = :other,
  description: Note = "",
  is_urgent: Bool = false,
  last_seen: Moment,
  place_ids: LikelyPlaces,
}

pub data Item { report: Report, reported_at: Moment }

pub type OwnerName = Text
  where not it.is_blank() and it.char_count() <= 100, "Enter a name of up to 100 characters."

pub type ShortText = Text where it.char_count() <= 100, "Keep this to 100 characters."

// Only clerks may see this. `notes` suits whatever would show that someone is the real owner.
pub data Owner { name: OwnerName, room: ShortText = "", contact: ShortText = "", notes: Note = "" }

// The saved row is a type of its own, so that a field that's added to it isn't sent to the page.
pub data SavedOwner { owner: Owner }

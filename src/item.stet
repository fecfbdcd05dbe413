// A missing item, and its owner.
import ../share/kinds { ItemKind }
import ./place { Note }
import ./revision { Revision }
import ./signature { Signature }

pub type ItemName = Text
  where not it.is_blank() and it.char_count() <= 80, "Say what's missing, in up to 80 characters."

pub type LikelyPlaces = List<Text>
  where not it.is_empty(), "Choose at least one place that the owner visited."

// What the clerk records about an item, all of which its searchers may see.
pub data Report {
  name: ItemName,
  kind: ItemKind = :other,
  description: Note = "",
  is_urgent: Bool = false,
  last_seen: Moment,
  place_ids: LikelyPlaces,
}

pub fn Report.looks_like(self, other: Report) -> Bool {
  @name == other.name and @description == other.description
}

pub fn Report.places_not_in(self, other: Report) -> List<Text> {
  claim result == @place_ids.filter(id => not other.place_ids.has(id))

  others = Set.of(other.place_ids)
  @place_ids.filter(id => not others.has(id))
}

// `sweep_id` is the finder's sweep, if they were searching that place. `spot` says just where it
// was. A find that has a `tag` is a clerk's match with that thing from the shelf. `handovers` is
// how many its sweep had had by then.
pub data Find {
  place_id: Text,
  spot: Note,
  finder_id: Text,
  sweep_id: Text?,
  at: Moment,
  signature: Signature? = none,
  tag: Int? = none,
  handovers: Int = 0,
} where tag is none or sweep_id is none

// A report is `withdrawn` if its owner no longer needs a search, as when they find it themselves.
pub type Status = missing | found(Find) | returned(Find) | uncollected(Find) | not_found | withdrawn

pub data Item {
  report: Report,
  reported_at: Moment,
  status: Status = :missing,

  // The ids of sweeps that had the item on their lists but mustn't count for it, because it was
  // taken off partway through or a clerk has asked for another look.
  set_aside: List<Text> = [],
}

pub fn Item.is_missing(self) -> Bool { @status is :missing }

pub fn Item.is_closed(self) -> Bool { @status is not :missing | :found(_) }

pub fn Item.find(self) -> Find? {
  match @status {
    :found(find) | :returned(find) | :uncollected(find) => find
    :missing | :not_found | :withdrawn => none
  }
}

// The tag of the thing that it's matched to.
pub fn Item.tag(self) -> Int? { @find()?.tag }

pub fn Item.set_sweep_aside(edit self, id: Str) {
  if not @set_aside.has(id) { @set_aside.push(id) }
}

pub type Closing = returned | uncollected | not_found | withdrawn

pub type Happening =
  | reported
  | edited(starts_over: Bool)  // only from earlier releases, which saved no more about an edit
  | revised(Revision)
  | found(Find)
  | find_undone
  | find_undone_late(sweep_id: Text)
  | find_rejected
  | another_look(place_id: Text?)
  | closed(Closing)
  | reopened
  | ruled_out(tags: List<Int>)
  | matched(tag: Int, reopens: Bool)
  | match_rejected(tag: Int)

pub fn Happening.place_id(self) -> Text? {
  match self {
    :found(find) => find.place_id
    :another_look(place_id) => place_id
    :reported | :edited(_) | :revised(_) | :closed(_) | :reopened => none
    :find_undone | :find_undone_late(_) | :find_rejected => none
    :ruled_out(_) | :matched(_, _) | :match_rejected(_) => none
  }
}

// The tags of the things that this ruled out for the report.
pub fn Happening.ruled_out_tags(self) -> List<Int> {
  match self {
    :ruled_out(tags) => tags
    :match_rejected(tag) => [tag]
    else => []
  }
}

// One line of an item's history.
pub data Event { what: Happening, user_id: Text, at: Moment, signature: Signature? = none }

pub type OwnerName = Text
  where not it.is_blank() and it.char_count() <= 100, "Enter a name of up to 100 characters."

pub type ShortText = Text where it.char_count() <= 100, "Keep this to 100 characters."

// Only clerks may see this. `notes` suits whatever would show that someone is the real owner.
pub data Owner { name: OwnerName, room: ShortText = "", contact: ShortText = "", notes: Note = "" }

// The saved row is a type of its own, so that a field that's added to it isn't sent to the page.
pub data SavedOwner { owner: Owner }

// Something that has been handed in, whether or not anyone has reported it missing.
import ../share/kinds { ItemKind }
import ./place { Note }
import ./revision { TimeMove }
import ./signature { Signature }

pub type ThingName = Text
  where not it.is_blank() and it.char_count() <= 80, "Say what it is, in up to 80 characters."

// Everyone may see all of this.
pub data Details {
  name: ThingName,
  kind: ItemKind = :other,
  description: Note = "",
  place_id: Text,
  found_at: Moment,
}

pub fn Details.looks_like(self, other: Details) -> Bool {
  @name == other.name and @kind == other.kind and @description == other.description
}

pub type Removal = given_back | disposed_of | mistake

// A thing that's `matched` goes wherever its report does, so only that says whether it's closed.
pub type Whereabouts = on_shelf | taken_off(Removal) | matched(number: Int)

pub data Thing { details: Details, status: Whereabouts = :on_shelf }

pub fn Thing.is_on_shelf(self) -> Bool { @status is :on_shelf }

// The number of the report that it's matched to.
pub fn Thing.number(self) -> Int? {
  if @status is :matched(number) { number } else { none }
}

// What can happen to a thing and a report together.
pub type MatchStep = matched | wrong_item | returned | uncollected | reopened

// The names that the two places had then.
pub data PlaceMove { from: Text, to: Text }

// What an edit changed.
pub data Amendment {
  is_reworded: Bool = false,
  place: PlaceMove? = none,
  found_at: TimeMove? = none,
}

// What was done to a thing. Attendants read this and nobody can alter it, so it mustn't hold the
// thing's wording, which may name a guest.
pub type Deed =
  | logged(place_id: Text, ruled_out_for: Int?)
  | edited(Amendment)
  | taken_off(Removal)
  | put_back
  | ruled_out(numbers: List<Int>)
  | with_report(number: Int, step: MatchStep)

pub fn Deed.place_id(self) -> Text? {
  if self is :logged(place_id, _) { place_id } else { none }
}

// The numbers of the reports that this ruled the thing out for.
pub fn Deed.ruled_out_numbers(self) -> List<Int> {
  match self {
    :ruled_out(numbers) => numbers
    :logged(_, some(number)) | :with_report(number, :wrong_item) => [number]
    else => []
  }
}

// One line of a thing's history.
pub data ThingEvent { what: Deed, user_id: Text, at: Moment, signature: Signature }

// What a clerk wrote on taking a thing off the shelf. It may say whose the thing is.
pub data SavedNote { text: Note }

// That a thing isn't a reported item. Both histories say who decided that, and when.
pub data Ruling {}

// A place where things get lost, such as the pool deck.
import unicode
import ../share/kinds { PlaceKind }
import ./look_alikes { as_it_looks, with_one_i }

// A form shows the message that follows each `where`.
pub type PlaceName = Text
  where not it.is_blank() and it.char_count() <= 60, "Enter a name of up to 60 characters."

pub type Note = Text where it.char_count() <= 500, "Keep this to 500 characters."

// `tips` says where things tend to turn up, and is shown to whoever searches the place.
pub data PlaceDetails { name: PlaceName, kind: PlaceKind = :other, tips: Note = "" }

// A place is never deleted, since old sweeps refer to it. One that's retired isn't offered for new
// reports.
pub data Place { details: PlaceDetails, is_retired: Bool = false }

// Puts names in order, whatever their capitals and however wide the gaps between their words.
pub fn name_key(name: Str) -> Text { unicode.words(unicode.name_key(name)).join(" ") }

// Names have the same key if they differ only in capitals, spacing, invisible marks or look-alike
// letters. Punctuation counts, since Floor -1 isn't Floor 1.
pub fn alike_key(name: Str) -> Text {
  with_one_i(unicode.split_where(as_it_looks(name), is_unseen).join(""))
}

fn is_unseen(c: Char) -> Bool { c.is_space() or unicode.is_default_ignorable(c) }

expect alike_key("Block \u{410}") == alike_key("Block A")

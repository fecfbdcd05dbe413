// A place where things get lost, such as the pool deck.
import unicode
import ../share/kinds { PlaceKind }

// A form shows the message that follows each `where`.
pub type PlaceName = Text
  where not it.is_blank() and it.char_count() <= 60, "Enter a name of up to 60 characters."

pub type Note = Text where it.char_count() <= 500, "Keep this to 500 characters."

// `tips` says where things tend to turn up, and is shown to whoever searches the place.
pub data PlaceDetails { name: PlaceName, kind: PlaceKind = :other, tips: Note = "" }

// A place is never deleted, since old sweeps refer to it. One that's retired isn't offered for new
// reports.
pub data Place { details: PlaceDetails, is_retired: Bool = false }

// Puts names in order, whatever their capitals and however wide the gaps between their words.
pub fn name_key(name: Str) -> Text { unicode.words(unicode.name_key(name)).join(" ") }

// Names have the same key if they differ only in capitals, spacing or invisible marks. Punctuation
// counts, since Floor -1 isn't Floor 1.
pub fn alike_key(name: Str) -> Text {
  plain = unicode.name_key(unicode.nfkc(name))
  unicode.split_where(plain, c => c.is_space() or unicode.is_default_ignorable(c)).join("")
}

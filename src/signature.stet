// Who did something, and where, as people read it.
import unicode
import ./look_alikes { as_it_looks, with_one_i }

// The names that a person and a place had when something was done. Either can be renamed later, and
// that mustn't change what the record says. `place` is blank if it wasn't done in one place.
pub data Signature { person: Text, place: Text = "" }

// Names have the same key if they differ only in capitals, spacing, punctuation, invisible marks or
// look-alike letters.
pub fn person_key(name: Str) -> Text { with_one_i(spelling_key(name)) }

// The same, except that İ and ı aren't i. An earlier release let two people be Ali and ALİ, so
// names are reserved by this, and each of them keeps their own.
pub fn spelling_key(name: Str) -> Text {
  unicode.split_where(as_it_looks(name), is_left_out).join("")
}

fn is_left_out(c: Char) -> Bool {
  c == '_' or unicode.is_default_ignorable(c) or not unicode.is_word_char(c)
}

test person_key {
  "Bo"                  => "bo"
  " B O. "              => "bo"
  "_Bo\u{200b}\u{3164}" => "bo"
  "Ｂｏ"                => "bo"
  "Bo 2"                => "bo2"
  "Zoe\u{308}"          => "zoë"
  "सीता"                => "सीता"
}

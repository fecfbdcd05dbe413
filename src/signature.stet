// Who did something, and where, as people read it.
import unicode

// The names that a person and a place had when something was done. Either can be renamed later, and
// that mustn't change what the record says. `place` is blank if it wasn't done in one place.
pub data Signature { person: Text, place: Text = "" }

// Names have the same key if they differ only in capitals, spacing, punctuation or invisible marks.
pub fn person_key(name: Str) -> Text {
  plain = unicode.name_key(unicode.nfkc(name))
  unicode.split_where(plain, is_left_out).join("")
}

fn is_left_out(c: Char) -> Bool {
  c == '_' or unicode.is_default_ignorable(c) or not unicode.is_word_char(c)
}

test person_key {
  "Bo"                  => "bo"
  " B O. "              => "bo"
  "_Bo\u{200b}\u{3164}" => "bo"
  "Ｂｏ"                => "bo"
  "Bo 2"                => "bo2"
  "Zoe\u{308}"          => "zoë"
  "सीता"                => "सीता"
}

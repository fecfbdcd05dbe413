// When two names are the same. Each key leaves out some of the ways in which names can differ, and
// names are compared by their keys. names.stet decides who may have one.
import unicode
import ./look_alikes { as_it_looks, with_one_i }

// Puts names in order, whatever their capitals and however wide the gaps between their words. It
// tells too many names apart to say whether one is taken, so use the keys below for that.
pub fn sort_key(name: Str) -> Text { unicode.words(unicode.name_key(name)).join(" ") }

// Ignores capitals, spacing, invisible marks and look-alike letters. Punctuation counts, since
// Floor -1 isn't Floor 1.
pub fn same_place_key(name: Str) -> Text {
  with_one_i(unicode.split_where(as_it_looks(name), is_unseen).join(""))
}

// Ignores all of those, and punctuation too.
pub fn same_person_key(name: Str) -> Text { person_key_from(same_spelling_key(name)) }

// The same, except that İ and ı aren't i. An earlier release let two people be Ali and ALİ, so a
// name is reserved by this, and each of them keeps their own.
pub fn same_spelling_key(name: Str) -> Text {
  unicode.split_where(as_it_looks(name), is_outside_words).join("")
}

// A name's `same_person_key`, for when only its `same_spelling_key` was saved.
pub fn person_key_from(spelling_key: Str) -> Text { with_one_i(spelling_key) }

fn is_unseen(c: Char) -> Bool { c.is_space() or unicode.is_default_ignorable(c) }

fn is_outside_words(c: Char) -> Bool {
  c == '_' or unicode.is_default_ignorable(c) or not unicode.is_word_char(c)
}

expect same_place_key("Block \u{410}") == same_place_key("Block A")

test same_person_key {
  "Bo"                  => "bo"
  " B O. "              => "bo"
  "_Bo\u{200b}\u{3164}" => "bo"
  "Ｂｏ"                => "bo"
  "Bo 2"                => "bo2"
  "Zoe\u{308}"          => "zoë"
  "सीता"                => "सीता"
}

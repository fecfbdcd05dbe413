// The words in the name of an item or a thing.
import unicode
import ./look_alikes { with_one_i }

const shortest_word = 3

// Each whole run of three or more letters or digits, in a form that ignores its capitals.
pub fn of(name: Str) -> List<Text> {
  composed = with_one_i(name)
  runs = unicode.split_where(composed, is_between_words)
  runs.filter(run => run.char_count() >= shortest_word).map(run => unicode.name_key(run))
}

// An accent or a vowel sign is part of its word, but the invisible mark after an emoji isn't.
fn is_between_words(c: Char) -> Bool {
  not unicode.is_word_char(c) or unicode.is_default_ignorable(c)
}

test of {
  "Straw sun HAT"           => ["straw", "sun", "hat"]
  "Sun-hat, (red_XL)"       => ["sun", "hat", "red"]
  "Bo's S24 in a 3"         => ["s24"]
  "CAFE\u{301} e\u{301}t"   => ["café"]
  "ШЛЯПА टोपी"              => ["шляпа", "टोपी"]
  "\u{1f576}\u{fe0f}Shades" => ["shades"]
  "ID"                      => []
  "Ki\u{307} İKİ"           => ["iki"]
}

// Letters that a reader takes for one another.
import unicode

// Returns a name in lower case, with a Latin letter for each Cyrillic or Greek one that looks like
// it. It's only for comparing names.
pub fn as_it_looks(name: Str) -> Text {
  var latin = ""
  for c in unicode.nfd(unicode.name_key(unicode.nfkc(name))).chars { latin.push_char(twin(c)) }
  unicode.nfc(latin)
}

// Turkish pairs i with İ and ı with I, and other languages pair i with I, so all four count as one.
// This writes İ and ı as i, even where the dot is a mark of its own, and joins accents to letters.
pub fn with_one_i(text: Str) -> Text {
  if not text.chars.any(c => c is 'İ' | 'ı' | '\u{307}') { return unicode.nfc(text) }

  plain = text.replace("İ", "i").replace("ı", "i")
  unicode.nfc(plain.replace("I\u{307}", "i").replace("i\u{307}", "i"))
}

// Whether any one word has Latin letters along with Greek or Cyrillic ones.
pub fn mixes_alphabets(name: Str) -> Bool {
  for word in unicode.split_where(name, ends_a_word) {
    if is_mixed(word) { return true }
  }

  false
}

// An invisible mark is none of these.
fn ends_a_word(c: Char) -> Bool { c.is_space() or unicode.is_punctuation_or_symbol(c) }

fn is_mixed(word: Str) -> Bool {
  // A styled letter, such as a mathematical bold one, only has an alphabet in its plain form.
  forms = "{word}{unicode.nfkc(word)}"
  has_letter_of(forms, :latin) and (has_letter_of(forms, :greek) or has_letter_of(forms, :cyrillic))
}

fn has_letter_of(text: Str, alphabet: unicode.Script) -> Bool {
  text.chars.any(c => unicode.is_letter(c) and unicode.script(c) == alphabet)
}

// Capitals don't count in a name, so a letter is also here if only its capital looks Latin.
table twin(c: Char) -> Char {
  'а' or 'α'        => 'a'
  'в' or 'β'        => 'b'
  'с'               => 'c'
  'ԁ'               => 'd'
  'е' or 'ε'        => 'e'
  'н' or 'һ' or 'η' => 'h'
  'і' or 'ι'        => 'i'
  'ј' or 'ϳ'        => 'j'
  'к' or 'κ'        => 'k'
  'ӏ'               => 'l'
  'м' or 'μ'        => 'm'
  'ν'               => 'n'
  'о' or 'ο'        => 'o'
  'р' or 'ρ'        => 'p'
  'ԛ'               => 'q'
  'ѕ'               => 's'
  'т' or 'τ'        => 't'
  'ԝ'               => 'w'
  'х' or 'χ'        => 'x'
  'у' or 'ү' or 'υ' => 'y'
  'ζ'               => 'z'
  else              => c
}

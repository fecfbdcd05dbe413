// Letters from different alphabets that a reader can't tell apart.
import unicode

// Returns a name in lower case, with a Latin letter for each Cyrillic or Greek one that looks like
// it. It's only for comparing names.
pub fn as_it_looks(name: Str) -> Text {
  var latin = ""
  for c in unicode.nfd(unicode.name_key(unicode.nfkc(name))).chars { latin.push_char(twin(c)) }
  unicode.nfc(latin)
}

// Capitals don't count in a name, so a letter is also here if only its capital looks Latin.
table twin(c: Char) -> Char {
  'а' or 'α'        => 'a'
  'в' or 'β'        => 'b'
  'с'               => 'c'
  'ԁ'               => 'd'
  'е' or 'ε'        => 'e'
  'н' or 'һ' or 'η' => 'h'
  'і' or 'ι'        => 'i'
  'ј' or 'ϳ'        => 'j'
  'к' or 'κ'        => 'k'
  'ӏ'               => 'l'
  'м' or 'μ'        => 'm'
  'ν'               => 'n'
  'о' or 'ο'        => 'o'
  'р' or 'ρ'        => 'p'
  'ԛ'               => 'q'
  'ѕ'               => 's'
  'т' or 'τ'        => 't'
  'ԝ'               => 'w'
  'х' or 'χ'        => 'x'
  'у' or 'ү' or 'υ' => 'y'
  'ζ'               => 'z'
  else              => c
}

// Capitals make no difference to a word, a person's name or a place's, in any language.
import unicode
import ./name_keys { same_person_key, same_place_key }
import ./words

fn are_the_same(a: Str, b: Str) -> Bool {
  words.of(a) == words.of(b)
    and same_person_key(a) == same_person_key(b)
    and same_place_key(a) == same_place_key(b)
}

test "each letter in Unicode is the same as its capital and its small form" {
  ranges = unicode.category_ranges("L") else panic("Unicode has that category")
  for i in 0..ranges.size by 2 {
    for code in ranges[i]..=ranges[i + 1] {
      letter = "{Char(code)}"
      for other in [unicode.upper(letter), unicode.lower(letter)] {
        if other != letter { expect are_the_same("one{letter}two", "one{other}two") }
      }
    }
  }
}

// The last two are İ as some keyboards type it, and as other programs put it in lower case.
const forms_of_i: List<Text> = ["i", "I", "ı", "İ", "I\u{307}", "i\u{307}"]
const what_follows: List<Text> = ["", "k", "Ş", "ğ", " ", "-", "2", "\u{302}"]

test "any mix of I, İ, ı and i is the same as any other" (picks: List<(u8, u8)>) {
  var plain = "Bal", mixed = "Bal"
  for (form, next) in picks[..min(picks.size, 20)] {
    after = what_follows[Int(next) % what_follows.size]
    plain.add("i{after}")
    mixed.add("{forms_of_i[Int(form) % forms_of_i.size]}{after}")
  }

  expect are_the_same(plain, mixed)
}

test "other dots and accents still count" {
  for (a, b) in [("Zoż", "Zoz"), ("Lïa", "Lia"), ("Lîa", "Lia"), ("Ilan", "Llan")] {
    expect words.of(a) != words.of(b)
    expect same_person_key(a) != same_person_key(b) and same_place_key(a) != same_place_key(b)
  }
}

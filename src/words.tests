test "Turkish capitals don't change a word, though a cedilla does" {
  for (a, b) in [("BİLEZİK", "bilezik"), ("KIRMIZI", "kırmızı"), ("IPHONE", "iphone")] {
    expect of(a).size == 1 and of(a) == of(b)
  }

  expect of("şal") != of("sal")
}
